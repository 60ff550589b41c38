#readout { min-height: 1lh; font-size: 0.8rem }
#readout .hint { margin-left: auto }

span { display: inline-block; margin-right: 0.35rem }
.tick, .due { height: 0.8rem; vertical-align: -0.1rem }
.tick { border-left: 1px solid #ffffff60 }
.due { border-left: 2px solid #fff }
.skip { color: var(--frozen) }

@import "stet/look";

@palette { color: #6ea8ff; gray: cool; buttons: ink }

:root {
  --radius: 8px;
  --processor: #ffb340;
  --graphics: #c792ff;
  --late-start: #3fd6c4;
  --bunching: #6ea8ff;
  --frozen: #ff6b7a;
  --judder: #80596a;
  --slowdown: #b9d957;
  --steady: #46526a;
  --plot: #0b0e14;
  --rule: #ffffff1a;
  --ink: #14100a;
}

/* Whatever is drawn for a cause, judder or a slowdown takes its color from --tone. */
.cause-processor { --tone: var(--processor) }
.cause-graphics { --tone: var(--graphics) }
.cause-late_start { --tone: var(--late-start) }
.cause-bunching { --tone: var(--bunching) }
.judder { --tone: var(--judder) }
.slowdown { --tone: var(--slowdown) }

.viewer {
  max-width: 110rem;
  margin-inline: auto;
  padding: 0 clamp(0.75rem, 2vw, 1.5rem) 2rem;
  font-variant-numeric: tabular-nums;
}

.viewer main {
  display: grid;
  grid-template-columns: minmax(0, 1fr);
  gap: 0.75rem;
}

.panel {
  min-width: 0;
  padding: 0.75rem 1rem;
  border: 1px solid var(--rule);
  border-radius: 12px;
  background: var(--card);
}

.panel h3 { margin: 0; font-size: 0.95rem }

.dotted::before {
  content: "";
  display: inline-block;
  width: 0.55rem;
  height: 0.55rem;
  margin-right: 0.4rem;
  border-radius: 2px;
  background: var(--tone, var(--steady));
}

/* The whole page takes a dropped file. */
.drop-zone.dropping::after {
  content: "Drop to read these timings";
  position: fixed;
  inset: 0.75rem;
  z-index: 10;
  display: grid;
  place-items: center;
  border: 2px dashed var(--primary);
  border-radius: 12px;
  background: #0b0e14dd;
  font-size: 1.5rem;
  pointer-events: none;
}

#inspector { display: grid; grid-template-columns: minmax(0, 1fr); gap: 0.75rem }

@media (width >= 62rem) {
  #inspector { grid-template-columns: minmax(0, 1fr) 23rem }
}

/* A band is a label beside a drawing of the whole session. They all line up. */
.band { display: grid; grid-template-columns: minmax(0, 1fr); column-gap: 1rem }
.band > svg { display: block; width: 100% }

@media (width >= 46rem) {
  .band { grid-template-columns: 11.5rem minmax(0, 1fr) }
}

.legend { display: flex; flex-wrap: wrap; gap: 0 0.75rem; margin: 0; padding: 0; font-size: 0.8rem }
.legend li { margin: 0; list-style: none }

/* The dialog grows downward, so that its field stays put as the choices come and go. */
@media (width >= 50rem) {
  #own-timings { width: 52rem; margin-top: 1rem }
}

/* A field that takes the focus isn't left under the buttons. */
#own-timings { scroll-padding-bottom: 7rem }

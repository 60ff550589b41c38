textarea { height: 9rem; field-sizing: fixed; font-family: ui-monospace, monospace }
.attached { padding: 0.75rem; border: 1px solid var(--rule); border-radius: var(--radius) }
.attached span, #preview { overflow-wrap: anywhere }
.choose { margin-right: auto }

/* The room for four lines keeps the buttons still while someone types. */
#preview { min-height: 4lh }

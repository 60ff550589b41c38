textarea { height: 9rem; field-sizing: fixed; font-family: ui-monospace, monospace }
.attached { padding: 0.75rem; border: 1px solid var(--rule); border-radius: var(--radius) }
.attached span, #preview { overflow-wrap: anywhere }
.choose { margin-right: auto }

/* The room for four lines keeps the buttons still while someone types. */
#preview { min-height: 4lh; margin-block: 0 0.5rem }

.parts { display: grid; grid-template-columns: minmax(0, 1fr); gap: 1rem 2rem }

/* With room for it, each choice shows its effect beside it. */
@media (width >= 50rem) {
  .parts { grid-template-columns: minmax(0, 1fr) 20rem; grid-template-rows: auto 1fr }
  .choices { grid-column: 2; grid-row: 1 / 3 }
}

/* The buttons stay in reach when the choices make the dialog scroll. */
footer { position: sticky; bottom: -1.5rem; margin-bottom: -1.5rem; padding-bottom: 1rem; background: var(--popover) }

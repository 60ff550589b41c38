section, .finding { display: flex; flex-direction: column; gap: 0.6rem }
.finding { flex: 1 }
header, footer { display: flex; align-items: center; justify-content: space-between; gap: 0.5rem }
footer { margin-top: auto; font-size: 0.85rem }
.stepper { display: flex; gap: 0.25rem }

section .finding h3 { font-size: 1.3rem; line-height: 1.25 }
em { color: var(--tone); font-style: normal; white-space: nowrap }
p { margin: 0 }

ul { display: grid; gap: 0.7rem; margin: 0.4rem 0; padding: 0; font-size: 0.85rem }
li { display: grid; grid-template-columns: 1fr auto; gap: 0.25rem 0.5rem; margin: 0 }
b { color: var(--tone) }

.meter { position: relative; grid-column: 1 / -1; height: 8px; border-radius: 2px; background: var(--rule) }
.took { display: block; height: 100%; border-radius: 2px; background: var(--tone) }
.usual { position: absolute; top: -3px; width: 2px; height: 14px; background: var(--foreground) }

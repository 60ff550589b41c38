header { display: flex; align-items: baseline; gap: 0.75rem; margin-bottom: 0.25rem }

.freeze { display: grid; grid-template-columns: 4.5rem minmax(3rem, 10rem); align-items: center }
.bar { height: 6px; border-radius: 2px; background: var(--tone) }

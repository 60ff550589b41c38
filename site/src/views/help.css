header { display: flex; align-items: center; justify-content: space-between; margin-bottom: 0.75rem }
h2 { margin: 0 }
h3 { margin-block: 1.25rem 0.5rem }

.causes { display: grid; grid-template-columns: max-content 1fr; gap: 0.4rem 1rem }
.causes :is(dt, dd) { margin: 0 }

section {
  display: flex;
  flex-wrap: wrap;
  align-items: center;
  justify-content: space-between;
  gap: 0.75rem 2rem;
  padding-block: 1rem 0.25rem;
}

h2 { font-size: clamp(1.4rem, 2.4vw, 2rem); letter-spacing: -0.02em }
em { color: var(--frozen); font-style: normal; white-space: nowrap }
em.smooth { color: var(--late-start) }

dl { display: flex; flex-wrap: wrap; gap: 0.5rem clamp(1.25rem, 3vw, 2.5rem); margin: 0 }
dt { color: var(--muted-foreground); font-size: 0.8rem }
dd { margin: 0; font-size: 1.25rem; font-weight: 600 }

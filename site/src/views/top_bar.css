header {
  display: flex;
  flex-wrap: wrap;
  align-items: center;
  gap: 0.5rem;
  padding-block: 0.75rem;
  border-bottom: 1px solid var(--rule);
}

h1 {
  display: flex;
  flex: 1 0 auto;
  align-items: center;
  gap: 0.6rem;
  margin: 0;
  font-size: 1rem;
}

h1 img { width: 1.75rem }
select { width: 15.5rem }

.rates {
  display: flex;
  flex-wrap: wrap;
  align-items: center;
  gap: 0.5rem;
  margin-right: 0.75rem;
}

.other { position: relative; width: 4.5rem }
.other input { width: 100% }

.other small {
  position: absolute;
  top: calc(100% + 0.25rem);
  right: 0;
  padding: 0.2rem 0.5rem;
  border: 1px solid;
  border-radius: 6px;
  background: var(--card);
  white-space: nowrap;
}

/* Where one row won't do, the title and the help share the first. */
@media (width < 78rem) {
  h1 { order: -2; flex-basis: calc(100% - 4rem) }
  .help { order: -1 }
  .rates { flex: 1 0 auto; margin: 0 }
  select { flex: 1; width: 9rem }
}

@media (width < 46rem) {
  .rates { flex-basis: 100% }
  .rates > span { flex-basis: 100%; font-size: 0.8rem }
  .other { flex: 1 }
}

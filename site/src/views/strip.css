.band {
  display: grid;
  grid-template-columns: 11.5rem minmax(0, 1fr);
  column-gap: 1rem;
  width: 100%;
}

.band > svg { display: block; width: 100% }
.gutter { display: grid; align-content: start; gap: 0.25rem }
#strip { margin-bottom: 0.25rem; border-radius: 6px; background: var(--plot) }

.legend { display: flex; flex-wrap: wrap; gap: 0 0.75rem; margin: 0; padding: 0; font-size: 0.8rem }
.legend li { margin: 0; list-style: none }

.group { align-items: center; border-radius: 6px; font-size: 0.85rem }
.name { display: flex; justify-content: space-between; gap: 0.5rem; white-space: nowrap }
.more { font-size: 0.85rem }

@media (width < 46rem) {
  .band { grid-template-columns: minmax(0, 1fr) }
  .gutter { margin-bottom: 0.5rem }
}

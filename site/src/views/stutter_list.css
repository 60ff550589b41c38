section { min-width: 0; padding: 0.5rem 1rem 0 }

header {
  display: flex;
  flex-wrap: wrap;
  align-items: baseline;
  gap: 0.25rem 0.75rem;
  margin-bottom: 0.25rem;
}

.freeze { display: grid; grid-template-columns: minmax(0, 1fr) 4.25rem; align-items: center }
.bar { justify-self: end; height: 6px; border-radius: 2px; background: var(--tone) }

@media (width < 46rem) {
  .freeze { display: block }
  .bar { display: none }
}

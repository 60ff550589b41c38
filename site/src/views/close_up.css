section { display: grid; grid-template-columns: minmax(0, 1fr); align-content: start; gap: 0.5rem }
header { display: flex; flex-wrap: wrap; align-items: center; gap: 0.25rem 0.75rem }

.tools { display: flex; gap: 0.25rem; margin-left: auto }

#close-up {
  display: block;
  width: 100%;
  border-radius: 6px;
  background: var(--plot);
  cursor: grab;
  touch-action: pan-y;
  user-select: none;
}

#close-up:active { cursor: grabbing }

.lane {
  fill: var(--foreground);
  font-size: 12px;
  font-weight: 600;
  paint-order: stroke;
  stroke: var(--plot);
  stroke-width: 6px;
  stroke-linejoin: round;
}

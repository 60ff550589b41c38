.gutter { display: grid; align-content: start; gap: 0.25rem; margin-bottom: 0.5rem }

#strip {
  margin-bottom: 0.25rem;
  border-radius: 6px;
  background: var(--plot);
  cursor: crosshair;
  touch-action: pan-y;
  user-select: none;
}

#lens { fill: #ffffff1f; stroke: #ffffff90 }
.pin { fill: #fff }

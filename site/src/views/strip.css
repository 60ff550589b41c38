.gutter { display: grid; align-content: start; gap: 0.25rem; margin-bottom: 0.5rem }
.gutter .legend { display: grid; grid-template-columns: repeat(auto-fill, minmax(5rem, 1fr)); gap: 0 }

#strip {
  margin-bottom: 0.25rem;
  border-radius: 6px;
  background: var(--plot);
  cursor: crosshair;
  touch-action: pan-y;
  user-select: none;
}

#lens { fill: #ffffff1f; stroke: #ffffff90 }
.pin { fill: #fff }

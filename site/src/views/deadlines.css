.overrun { color: var(--muted-foreground) }
.overrun.blamed { color: var(--tone); font-weight: 600 }

rect { fill: none }
.blamed rect { fill: currentColor; fill-opacity: 0.3 }
.due { stroke: #fff; stroke-width: 2 }
path { fill: none; stroke: currentColor }

text {
  fill: currentColor;
  font-size: 12px;
  text-anchor: middle;
  paint-order: stroke;
  stroke: var(--plot);
  stroke-width: 5px;
  stroke-linejoin: round;
}

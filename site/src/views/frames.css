.tick { stroke: #ffffff1f; shape-rendering: crispEdges }
.wire { fill: none; stroke: #8794ad80 }
.cross { stroke: var(--frozen); stroke-width: 1.5 }

rect { stroke: var(--plot) }
text { fill: #f2f4f8; font-size: 11px; text-anchor: middle; dominant-baseline: central }

.work rect { fill: color-mix(in srgb, var(--tone) 48%, var(--plot)) }
.fresh rect { fill: var(--steady) }
.repeat rect { fill: color-mix(in srgb, var(--steady) 50%, transparent) }
.frozen rect { fill: var(--frozen) }
.frozen text { fill: var(--ink); font-weight: 600 }

.skipped .work rect {
  fill: color-mix(in srgb, var(--tone) 18%, var(--plot));
  stroke: var(--tone);
  stroke-dasharray: 3 2;
}

.lit :is(.work, .fresh, .repeat) rect, .lit .wire { stroke: #fff }

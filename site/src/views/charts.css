path { fill: var(--tone, var(--steady)); shape-rendering: crispEdges }
line { stroke: var(--rule); shape-rendering: crispEdges }
text { fill: var(--muted-foreground); font-size: 11px }
text.scale { text-anchor: end }

figure { width: 100%; margin: 0 auto }
svg { display: block; width: 100%; height: auto }
polygon { fill: var(--chart-1); opacity: 0.35 }
polyline { fill: none; stroke: var(--primary-text); stroke-width: 2.5; stroke-dasharray: 1 6; stroke-linecap: round }
text { fill: var(--foreground); font-size: 12px; text-anchor: middle }
.walls { fill: #fffdf7; stroke: var(--input) }
.roof { fill: var(--waymark) }

figcaption { display: flex; margin-top: 0.5rem; color: inherit; font-size: inherit; text-align: center }
figcaption div { display: grid; flex: 1; align-content: start; overflow-wrap: anywhere }
small { color: var(--muted-foreground) }

.exploded { margin: 0; padding: 1rem; border: 1px solid var(--foreground); background: var(--card) }
svg { display: block; width: 100%; height: 16rem; fill: none; stroke: var(--foreground); stroke-width: 1.25; stroke-linejoin: round }
figcaption { margin-top: .5rem; font: .75rem var(--font-part); text-transform: uppercase }
text { fill: var(--foreground); stroke: none; font: 700 14px var(--font-part); text-anchor: middle }
circle, .face, .label { fill: var(--card) }
.edge { fill: var(--accent) }
.board .face { fill: var(--chart-1) }
.axis { stroke: var(--muted-foreground); stroke-width: .75; stroke-dasharray: 14 4 2 4 }
.print { stroke: var(--input); stroke-width: 1 }
.sealed .face { fill: var(--warning-soft) }
.tape { stroke: #f2b705; stroke-width: 20 }
.stripes { stroke: #26211c; stroke-dasharray: 8.35 }

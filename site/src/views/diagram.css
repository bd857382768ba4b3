/* The layout measures its text as Arial, so the diagram keeps to fonts of that width. */
svg { width: 100%; height: 100%; font-family: Arial, "Liberation Sans", Helvetica, sans-serif }

.state > rect { fill: var(--card); stroke: var(--line); stroke-width: 1.2; transition: fill .2s, stroke .2s }
.state.concurrent > rect { stroke-dasharray: 5 4 }
.state.active > rect { fill: color-mix(in oklab, var(--active) 8%, var(--card)); stroke: var(--active); stroke-width: 1.6 }
.state.active.concurrent > rect { fill: var(--card); stroke-width: 1.2 }
.state.active[data-kind=leaf] > rect { fill: color-mix(in oklab, var(--active) 26%, var(--card)); stroke-width: 2.2 }

.name { fill: var(--muted-foreground); font-weight: 700 }
.note { fill: var(--muted-foreground) }
.active > .name, .active > .note { fill: var(--foreground) }
.initial { fill: var(--ink); stroke: var(--ink) }

.arrow { color: var(--ink) }
.shaft { fill: none; stroke: currentColor; stroke-width: 1.2 }
.head { fill: currentColor; stroke: currentColor; stroke-linejoin: round }
.arrow text { fill: currentColor; text-anchor: middle }
.history circle { fill: var(--card); stroke: currentColor; stroke-width: 1.2 }
.history text { font-size: 10px; font-weight: 700 }

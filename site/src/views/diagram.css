/* The layout measures its text as Arial, so the diagram keeps to fonts of that width. */
svg { width: 100%; height: 100%; font-family: Arial, "Liberation Sans", Helvetica, sans-serif }

/* The zoom buttons stand in a strip at the side, which the fitted diagram leaves clear. */
svg { box-sizing: border-box; padding-inline-end: 40px }
:global(.zoomable-buttons) { flex-direction: column }

.state > rect { fill: var(--card); stroke: var(--line); stroke-width: 1.2; transition: fill .2s, stroke .2s }
.state.concurrent > rect { stroke-dasharray: 5 4 }
.state.active > rect { fill: color-mix(in oklab, var(--active) 8%, var(--card)); stroke: var(--active); stroke-width: 1.6 }
.state.active.concurrent > rect { fill: var(--card); stroke-width: 1.2 }
.state.active[data-kind=leaf] > rect { fill: color-mix(in oklab, var(--active) 26%, var(--card)); stroke-width: 2.2 }

.name { fill: var(--muted-foreground); font-weight: 700 }
.note { fill: var(--muted-foreground) }
.active > .name, .active > .note { fill: var(--foreground) }
.initial { fill: var(--ink); stroke: var(--ink) }

.arrow { color: var(--ink) }
.shaft { fill: none; stroke: currentColor; stroke-width: 1.2 }
.head { fill: currentColor; stroke: currentColor; stroke-linejoin: round }
.arrow text { fill: currentColor; text-anchor: middle }
.history circle { fill: var(--card); stroke: currentColor; stroke-width: 1.2 }
.history text { font-size: 10px; font-weight: 700 }

.bookmark { fill: light-dark(#dd9a06, #f3c14b) }

/* What the current step is about takes that step's color. */
g.state.lit[data-kind] > rect { stroke: var(--tone); stroke-width: 3; fill: color-mix(in oklab, var(--tone) 13%, var(--card)) }
.state > .note.lit { fill: var(--tone); stroke: var(--tone); stroke-width: .5 }
.arrow.winner { color: var(--transition) }
.arrow.candidate { color: var(--tone) }
.winner text, .candidate text { stroke: currentColor; stroke-width: .4 }
.winner .shaft, .candidate .shaft, .winner .head, .candidate .head { stroke-width: 2.6 }
.candidate .shaft { stroke-dasharray: 2 3 }
[data-tag=loses] .candidate text { text-decoration: line-through }

@media (prefers-reduced-motion: no-preference) {
  .winner .shaft { stroke-dasharray: 9 3; animation: march .5s linear 20 }
}

@keyframes march { to { stroke-dashoffset: -12 } }

/* A click on either opens its line in the editor. */
.name, .arrow { cursor: pointer }
.name:hover, .arrow:hover > text { text-decoration: underline }

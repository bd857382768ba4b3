.washer { display: flex; align-items: center; justify-content: center; gap: 8px; --water: #35b0ee }
svg { flex: none; width: 165px; height: 175px }

.shadow { fill: #0002 }
.cabinet { fill: light-dark(#f7fafc, #d5dde5); stroke: #8e9dac; stroke-width: 1.5 }
.seam { stroke: #a9b5c1; stroke-width: 1.2 }
.feet { stroke: #5d6b79; stroke-width: 6; stroke-linecap: round }
.screen { fill: #12242e }
.display { fill: #7ef0ff; font: 700 10px var(--font-code); text-anchor: middle; text-transform: uppercase }

.padlock { color: #97a4b1 }
.padlock rect { fill: currentColor }
.padlock path { fill: none; stroke: currentColor; stroke-width: 1.6; stroke-dasharray: 11 20; translate: 0 -1px }
.locked .padlock { color: #14914b }
.locked .padlock path { stroke-dasharray: none; translate: 0 0 }

.hose { fill: none; stroke: #a9b5c1; stroke-width: 7 }
.stream { fill: none; stroke: #0d96e0; stroke-width: 3.5; stroke-dasharray: 5 7; stroke-linecap: round; opacity: 0 }
.filling .inlet, .pumping .outlet { opacity: 1 }

.tub { fill: #23323f; stroke: #8e9dac; stroke-width: 3 }
.holes { fill: none; stroke: #566878; stroke-width: 2.5; stroke-dasharray: 0 9.1; stroke-linecap: round }
.water { fill: var(--water); opacity: .62 }
.element { fill: none; stroke: #ff6a2b; stroke-width: 2.5; stroke-linejoin: round; filter: drop-shadow(0 0 4px #ff6a2b); opacity: 0 }
.heating .element { opacity: 1 }

.door { transform-origin: -46px 0 }
.door circle { fill: #cfeeff1c; stroke: #b4c0cb; stroke-width: 8 }
.door rect { fill: #5d6b79 }
.glint { fill: none; stroke: #fff6; stroke-width: 3; stroke-linecap: round }
.open .door { scale: -.36 1 }
.open .door circle { fill: #bfe3f588 }

.puddle, .spill { fill: var(--water); opacity: 0; transform-box: fill-box }
.puddle { scale: .2; transform-origin: center }
.spill { scale: 1 0; transform-origin: top }
.flooding .puddle, .flooding .spill { opacity: .8; scale: 1 }

@media (prefers-reduced-motion: no-preference) {
  .water { transition: translate .9s }
  .water path { animation: ripple 2.4s linear infinite }
  .door, .spill, .puddle { transition: scale .5s, opacity .3s }
  .filling .inlet, .pumping .outlet { animation: flow .4s linear 50 }
  [data-motion=tumbling] .drum { animation: turn 2.6s linear infinite }
  [data-motion=spinning] .drum { animation: turn .8s linear infinite }
  [data-motion=racing] .drum { animation: turn .25s linear infinite }
}

@keyframes ripple { to { translate: 40px 0 } }
@keyframes flow { to { stroke-dashoffset: -12 } }
@keyframes turn { to { rotate: 360deg } }

dl { display: flex; flex-direction: column; justify-content: safe center; gap: 1px; width: 8rem; max-height: 175px; margin: 0; overflow: auto; font: 12.5px/22px var(--font-code) }
dl div { display: flex; justify-content: space-between; gap: 8px; padding: 0 7px; border-radius: 5px; color: var(--muted-foreground) }
dt, dd { margin: 0; color: inherit; font: inherit }
.nonzero dd { color: var(--foreground); font-weight: 700 }
dl .being-set { background: color-mix(in oklab, var(--action) 16%, transparent); color: var(--action) }

/* In a short window, the diagram needs the room more. */
@media (max-height: 740px) and (min-width: 1000px) {
  svg { width: 125px; height: 132px }
  dl { max-height: 135px; line-height: 18px }
}

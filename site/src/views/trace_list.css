ol { flex: 1; min-height: 0; margin: 0; padding: 0; overflow: auto; list-style: none }
li { margin: 0 }
button { display: flex; justify-content: start; align-items: baseline; gap: 8px; width: 100%; min-height: 25px; padding: 3px 12px 3px 4px; border-radius: 0; font-size: 13px; line-height: 19px; text-align: start; white-space: normal; outline-offset: -2px }
button:hover { background: var(--muted) }
button[aria-current=step] { background: color-mix(in oklab, var(--tone) 15%, var(--card)); box-shadow: inset 3px 0 var(--tone) }
.ahead button > * { opacity: .55 }

.index { flex: none; min-width: 2rem; color: var(--muted-foreground); font-size: 11px; font-variant-numeric: tabular-nums; text-align: end }
.summary { overflow-wrap: anywhere }
[data-tag=action] .summary, [data-tag=guard] .summary { font: 12.5px/19px var(--font-code) }
[data-tag=signal] .summary, [data-tag=event] .summary { font-weight: 700 }
[data-tag=done] .summary { color: var(--muted-foreground) }
li[data-tag=event] { border-top: 1px solid var(--border) }
[data-tag=event] .tag { background: var(--primary); color: var(--primary-foreground) }
.siren { display: flex; align-items: center; gap: 3px; align-self: center; margin-inline-start: auto; color: var(--alarm); font-size: 12px; font-weight: 700 }
.trips button { --tone: var(--alarm) }

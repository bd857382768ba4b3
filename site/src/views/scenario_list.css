.tally { margin-inline-start: 2px; font-variant-numeric: tabular-nums; white-space: nowrap }

.scenarios { display: flex; flex: 1; flex-direction: column; min-height: 0 }
p, .scenarios :global([role=alert]) { margin: 0; font-size: 13px; line-height: 1.4; overflow-wrap: anywhere }
form { display: flex; flex-direction: row; gap: 6px }
form input { flex: 1; min-width: 0 }
.keep { display: grid; grid-template-columns: minmax(0, 1fr); gap: 6px; padding: 10px 12px; border-bottom: 1px solid var(--border) }
.hint { padding: 12px; color: var(--muted-foreground) }
.caveat { padding: 6px 12px; border-bottom: 1px solid var(--border); background: color-mix(in oklab, var(--exit) 9%, transparent); font-size: 12.5px }

ul { flex: 1; min-height: 0; margin: 0; padding: 0; overflow: auto; list-style: none }
.scenario { --tone: var(--enter); display: grid; grid-template-columns: minmax(0, 1fr); gap: 2px; margin: 0; padding: 8px 12px 8px 34px; border-bottom: 1px solid var(--border) }
.failing { --tone: var(--alarm) }
header { display: flex; align-items: baseline; gap: 6px; margin-inline-start: -22px }
header :global(svg) { flex: none; align-self: start; width: 16px; height: 20px; color: var(--tone) }
h3 { flex: 1; min-width: 0; margin: 0; font-size: 14px; line-height: 20px; overflow-wrap: anywhere }
small { flex: none; color: var(--muted-foreground) }
.result { color: var(--tone) }
.failing .result { font-weight: 600 }
.actions { display: flex; flex-wrap: wrap; gap: 4px; margin-top: 4px }
.actions button { min-height: 26px; font-size: 12.5px }
.scenario form { margin-top: 4px }
.stale .result, .stale .reason, .stale header :global(svg) { opacity: .4 }

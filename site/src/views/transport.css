.transport { display: grid; gap: 4px; padding: 8px 14px 4px; border-bottom: 1px solid var(--border); background: var(--card) }
.controls, .buttons { display: flex; align-items: center }
.controls { gap: 4px 12px; flex-wrap: wrap }
.buttons { gap: 2px }
.play { width: 6.2rem }
.timeline { position: relative; display: flex; flex: 1; min-width: 8rem }
input { width: 100% }

/* The marks are inset by half of the slider's thumb, so that they line up with it. */
.marks { position: absolute; inset: -7px 9px auto; pointer-events: none }
.trip-mark { position: absolute; translate: -50%; border: 6px solid transparent; border-top: 9px solid var(--alarm) }

select { width: auto }
.count { min-width: 3.6rem; color: var(--muted-foreground); font-variant-numeric: tabular-nums; text-align: end }
.caption { display: flex; align-items: center; gap: 10px; min-height: 2.3rem; margin: 0; font-size: 15px; line-height: 1.2 }

/* Room for the longest sentence keeps the diagram from jumping at each step. */
@media (max-width: 680px) {
  .buttons { margin-inline-end: auto }
  .timeline, .count { order: 1 }
  .caption { min-height: 3.4rem; font-size: 14px }
}

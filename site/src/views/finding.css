.finding { flex-basis: 100%; margin: 3px 6px 2px 0; padding: 5px 9px; border-radius: 6px; background: var(--muted); font-size: 12.5px; line-height: 1.35 }
.safe { background: color-mix(in oklab, var(--enter) 12%, transparent); color: var(--enter) }
.link { font-size: inherit }

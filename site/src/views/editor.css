.editor { display: flex; flex-direction: column; height: 100% }
.sheet { flex: 1; min-height: 0; overflow: auto; container-type: size }
.sheet > :global(*) { --code-min-height: 100cqh; --code-max-height: none; font-size: 12px; border: 0; border-radius: 0; outline-offset: -2px }
.outcome { margin: 0; padding: 7px 12px; border-top: 1px solid var(--border); color: var(--muted-foreground); font-size: 12.5px }
.mistaken { background: color-mix(in oklab, var(--alarm) 9%, transparent); color: var(--alarm) }
.link { color: inherit; font-size: inherit; font-weight: 700 }

@import "stet/look";

@palette { color: #0b7a99; gray: cool }

/* Each kind of small step has one color, in the diagram, the trace and the timeline alike. */
:root {
  --font-size: 14px;
  --font-code: ui-monospace, Menlo, Consolas, "Liberation Mono", monospace;
  --active: light-dark(#0b86a8, #46bfe3);
  --exit: light-dark(#b8500a, #ffa561);
  --enter: light-dark(#147a40, #62d693);
  --guard: light-dark(#7540cf, #bea0ff);
  --transition: light-dark(#bc1f7c, #ff85c8);
  --action: light-dark(#1f5cd1, #88b4ff);
  --alarm: light-dark(#cb2029, #ff8080);
  --ink: light-dark(#566473, #a3b1bf);
  --line: light-dark(#b6c1cc, #4b5866);
}

[data-tag] { --tone: var(--ink) }
[data-tag=event], [data-tag=signal], [data-tag=power] { --tone: var(--primary-text) }
[data-tag=guard] { --tone: var(--guard) }
[data-tag=fire] { --tone: var(--transition) }
[data-tag=exit] { --tone: var(--exit) }
[data-tag=action] { --tone: var(--action) }
[data-tag=enter] { --tone: var(--enter) }
[data-tag=stuck] { --tone: var(--alarm) }

.tag {
  flex: none; width: 3.9rem; border-radius: 4px;
  background: color-mix(in oklab, var(--tone) 13%, transparent); color: var(--tone);
  font-size: 10px; font-weight: 700; letter-spacing: .05em; line-height: 18px; text-align: center; text-transform: uppercase;
}

main h2 { margin: 0; color: var(--muted-foreground); font-size: 11px; font-weight: 700; letter-spacing: .05em; text-transform: uppercase }

.events { display: flex; flex-direction: column; gap: 5px; min-width: 0; max-height: 15rem; overflow: auto; padding: 2px }
h2 { flex: none; width: 3.9rem }

.keys { display: flex; flex-wrap: wrap; align-items: center; gap: 4px }
.keys button { min-height: 28px; padding-inline: 7px; font-size: 12.5px }
.keys[data-origin=button] button { padding-inline: 16px; border-color: var(--active); border-radius: 99px; color: var(--primary-text); font-weight: 700 }

.queue { display: flex; flex: 1; flex-direction: column }
header { display: flex; align-items: center; gap: 4px }
header button { min-height: 26px; font-size: 12.5px }
.hint { flex: 1; overflow: hidden; text-overflow: ellipsis; white-space: nowrap; color: var(--muted-foreground); font-size: 12px }

.hint strong { color: var(--primary-text) }

.belt { flex: 1 0 auto; height: 68px; padding: 5px; overflow: auto; border-radius: 8px; background: var(--muted) }
.belt p { margin: 6px; color: var(--muted-foreground) }
.belt :global(ul) { gap: 4px; min-height: 0 }
.belt :global(li) { gap: 0; padding: 0; border: 1px solid var(--line); border-radius: 6px; background: var(--card); font-size: 12.5px }
.belt :global(li:has(.begun)) { border-color: transparent; background: color-mix(in oklab, var(--active) 17%, var(--card)) }
.belt :global(li:has(.running)) { border-color: var(--active); box-shadow: 0 0 0 1px var(--active) }
.belt :global(li > button) { width: 20px; min-width: 0; height: 24px; min-height: 0; padding: 4px 5px; opacity: .7 }
.queued button { display: grid; place-items: center; width: 22px; min-width: 0; height: 24px; min-height: 0; padding: 0; color: var(--muted-foreground) }
.belt :global(li svg) { width: 13px; height: 13px }
.queued { display: flex; align-items: center }
em { color: var(--alarm) }

@media (max-height: 740px) and (min-width: 1000px) {
  .belt { height: 37px }
}

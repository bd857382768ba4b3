.watches { display: grid; flex: none; grid-template-columns: minmax(0, 1fr); gap: 6px; padding: 10px 12px; border-top: 1px solid var(--border) }
h2 small { margin-inline-start: 6px; font-size: 12px; font-weight: 400; letter-spacing: 0; text-transform: none }
ul { max-height: 26dvh; margin: 0 -6px; padding: 0; overflow: auto; scroll-padding-block: 5px; list-style: none }
li { display: flex; flex-wrap: wrap; align-items: center; gap: 2px; margin: 0; padding: 3px 0 3px 6px; border-radius: 8px }
li.tripped { background: color-mix(in oklab, var(--alarm) 11%, transparent) }
.about { display: flex; flex-basis: 100%; align-items: start; justify-content: space-between; gap: 8px; padding-inline: 26px 6px }
label { display: flex; flex: none; align-items: center; gap: 5px; color: var(--muted-foreground); font-size: 12px; font-weight: 400 }
label input { margin: 0 }
code { flex: 1; min-width: 0; margin-inline-start: 8px; padding: 0; background: none; font: 12.5px var(--font-code); overflow-wrap: anywhere }
.trip-summary { color: var(--muted-foreground); font-size: 12px }
.trip-summary .link { color: var(--alarm); font-size: inherit }
form { display: flex; flex-direction: row; gap: 6px }
form input { flex: 1; min-width: 0; font: 12.5px var(--font-code) }
p { margin: 0; font-size: 13px }

.alarm {
  position: absolute; top: 4px; right: 0; left: 0; display: flex; align-items: center; gap: 10px;
  width: fit-content; max-width: 96%; margin-inline: auto; padding: 5px 6px 5px 12px;
  border-radius: 10px; background: #c41e28; color: white; box-shadow: 0 4px 16px #c41e2855;
}
.alarm p { font-size: 14px; padding-inline-end: 6px }
.alarm button { background: white; color: #a3141d }

.story { padding: 10px 12px; border-bottom: 1px solid var(--border); background: color-mix(in oklab, var(--active) 8%, var(--card)) }
header { display: flex; align-items: baseline; justify-content: space-between; gap: 8px }
h3 { margin: 0; font-size: 15px }
button { flex: none; font-size: 12.5px }
p { margin: 3px 0 0; font-size: 13px; line-height: 1.4 }

aside { display: flex; flex-direction: column; height: 100%; background: var(--card) }
.tabs { flex: none; margin: 0; padding-inline: 12px }
.panel { display: flex; flex: 1; flex-direction: column; gap: 0; min-height: 0; margin: 0; padding: 0 }

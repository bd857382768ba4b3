.page { display: grid; grid-template: auto minmax(0, 1fr) / minmax(0, 1fr); height: 100dvh; min-height: 40rem }

header { display: flex; align-items: center; gap: 6px; padding: 6px 14px; border-bottom: 1px solid var(--border); background: var(--card) }
h1 { display: flex; align-items: center; gap: 8px; margin: 0 auto 0 0; font-size: 17px }
h1 :global(svg) { width: 22px; height: 22px; color: var(--active) }

.stage { display: grid; grid-template: auto minmax(0, 1fr) auto / minmax(0, 1fr); height: 100% }
.picture { position: relative }
.deck { display: grid; grid-template-columns: auto minmax(0, 1fr); gap: 8px 18px; padding: 8px 14px; border-top: 1px solid var(--border); background: var(--card) }

.stacked { display: block; height: auto }
.stacked .picture { aspect-ratio: 5 / 3; min-height: 18rem; width: 100% }
.stacked :global(aside) { height: 42rem; border-top: 1px solid var(--border) }

@media (max-width: 680px) {
  header { flex-wrap: wrap; justify-content: end; gap: 4px 0; padding-inline: 10px 4px }
  h1 { font-size: 14px; line-height: 1.1 }
  h1 :global(svg) { display: none }
  .deck { grid-template-columns: minmax(0, 1fr) }
}

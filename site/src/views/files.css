.files { display: flex; flex: none; gap: inherit }

/* A narrow window shows only the icons, but a screen reader still has the words. */
@media (max-width: 860px) {
  .files :global(button) { padding-inline: 8px }
  span { position: absolute; width: 1px; height: 1px; overflow: hidden; clip-path: inset(50%); white-space: nowrap }
}

aside { display: flex; flex-direction: column; height: 100%; background: var(--card) }

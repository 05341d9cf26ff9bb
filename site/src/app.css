.school { display: flex; flex-direction: column; min-height: 100dvh; color: var(--ink) }

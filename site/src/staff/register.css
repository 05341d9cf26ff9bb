li > div { flex: 1; min-width: 0 }
a { color: var(--wine); font-weight: 700 }

/* On a phone, the buttons go under the room's name. */
li { flex-wrap: wrap }
li > div { flex: 1 1 14rem; min-width: 0 }
small { white-space: normal }
a { color: var(--wine); font-weight: 700 }
li p { margin: 2px 0 0; font-size: 14px }

/* Forget's question has a line for each plea, just as it was typed. */
.register :global(dialog p) { white-space: pre-wrap; overflow-wrap: anywhere }

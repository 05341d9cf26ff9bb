/* On a phone, the buttons go under the room's name. */
li { flex-wrap: wrap }
li > div { flex: 1 1 14rem; min-width: 0 }
small { white-space: normal }
a { color: var(--wine); font-weight: 700 }

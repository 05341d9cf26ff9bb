header {
  display: flex;
  align-items: center;
  gap: 2px 8px;
  padding: 6px var(--margin);
  border-bottom: 3px solid var(--ink);
  background: var(--wine);
  color: var(--paper);
  white-space: nowrap;
}

h1 { margin: 0 auto 0 0; color: var(--gold); font-size: 23px; line-height: 1.1 }
h1 small { display: block; color: var(--paper); font-size: 13px; font-style: italic; font-weight: 400 }
nav { display: flex; gap: 2px; margin-right: auto; padding: 2px; overflow-x: auto; scrollbar-width: thin }

a {
  display: grid;
  place-content: center;
  gap: 2px;
  padding: 4px 10px 6px;
  border-radius: 8px;
  color: inherit;
  font-size: 15px;
  text-decoration: none;
}

button { color: inherit; background: none }
a:hover, button:hover { background: #fff2 }
a[aria-current] { background: var(--paper); color: var(--wine) }
a small { color: inherit; font-size: 11px; line-height: 8px; text-align: center }
.staff, .cards { display: flex; align-items: center; gap: 6px; padding-block: 6px }
.staff { border: 1px solid #fff7 }
.dots { display: flex; justify-content: center; gap: 4px }
.dots i { width: 8px; height: 8px; border: 1px solid; border-radius: 50% }
.dots .given { background: var(--gold) }
[aria-current] .given { background: var(--wine) }

@media (max-width: 1220px) {
  header { flex-wrap: wrap; padding-block: 4px 2px }
  h1 { font-size: 18px }
  nav { order: 1; flex: 1 1 calc(100% - 7em); min-width: 0 }
  .staff { order: 1; padding: 5px 6px }
  a { padding: 2px 8px 4px; font-size: 13px }
}

@media print { header { display: none } }

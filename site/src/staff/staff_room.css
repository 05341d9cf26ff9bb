form, main > :global(section) {
  width: min(44rem, 100%);
  padding: 18px clamp(12px, 3vw, 24px);
  border: 2px solid var(--ink);
  border-radius: 12px;
  outline: none;
  background: var(--paper);
  text-align: start;
}

form { display: grid; gap: 12px; max-width: none }
form > button { justify-self: center }
form > p { margin: 0; text-align: center; scroll-margin: 24px }
form > p:empty { margin-top: -12px }

.entry { display: flex; flex-wrap: wrap; align-items: start; gap: 6px 12px }
.entry > :global(label) { flex: 1 1 9rem }
.entry > :global(label + label) { flex: 4 1 16rem }
.entry + .entry { padding-top: 12px; border-top: 1px solid var(--secondary) }
input { width: 100%; max-width: none }

main :global(h3) { margin-top: 0; color: var(--wine); font-size: 22px; text-align: center }
.sums { padding: 12px 16px; border-radius: 8px; background: var(--slate); color: var(--chalk); list-style: none }
.sums li { padding-left: 1.5em; text-indent: -1.5em; font: 700 16px/1.5 var(--font-letters) }

@media print {
  main.has-worksheet { padding: 0; background: #fff }
  .has-worksheet > :global(:not(.worksheet)) { display: none }
}

ul { display: flex; flex-wrap: wrap; justify-content: center; gap: 18px 26px; width: 100%; padding: 12px 0; list-style: none }
li { display: flex; flex-direction: column; align-items: center; gap: 10px; max-width: 100%; margin: 0; break-inside: avoid }

@media screen {
  li :global(.face) { rotate: 1deg }
  li:nth-child(odd) :global(.face) { rotate: -1.2deg }
}

@media print {
  main { background: none }
  button { display: none }
}

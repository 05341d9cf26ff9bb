@media screen { .worksheet { display: none } }

.worksheet { width: 100% }
.answers { break-before: page }
h2 { margin: 0 0 2mm; font-size: 20pt }
p { margin: 0 }
b { font: 700 12pt var(--font-letters) }

ul { display: grid; grid-template-columns: repeat(5, 1fr); gap: 2mm; margin: 4mm 0; padding: 0; list-style: none }
ul li { display: grid; justify-items: center; margin: 0 }
ul :global(.picture) { width: 15mm }

ol { margin: 4mm 0 0; text-align: start }
ol li { margin: 0 0 3mm; break-inside: avoid }
ol p { font-style: italic }
.blank { display: flex; align-items: end; gap: 3mm; height: 12mm }
.blank::before { content: ""; flex: 1; border-bottom: 1px solid }

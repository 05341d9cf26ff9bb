main { --card-picture: 124px }
form { display: flex; flex-flow: row wrap }

input {
  flex: none;
  width: 12rem;
  border: 2px solid var(--ink);
  font: 700 20px var(--font-letters);
  letter-spacing: 0.15em;
  text-align: center;
  text-transform: uppercase;
}

strong { display: block; color: var(--wine); font-size: 26px; animation: pop 0.3s }
.jumble :global(ul) { justify-content: center }
.jumble :global(li) { flex-direction: column-reverse; gap: 0; padding: 0; border: 0; background: none }

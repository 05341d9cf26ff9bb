.headmaster { display: flex; flex-direction: column; justify-content: end; gap: 8px; margin-bottom: -14px }
svg { width: 100%; max-height: max(230px, 100dvh - 440px); overflow: visible }
h2 ~ svg { max-height: max(180px, 100dvh - 500px) }

h2 {
  margin: 0 0 auto;
  padding: 4px 12px;
  border: 3px solid var(--ink);
  border-radius: 6px;
  background: var(--wine);
  color: var(--paper);
  font-size: clamp(17px, 1.8vw, 26px);
  text-align: center;
}

.thought {
  position: relative;
  margin: 0;
  padding: 14px 24px;
  border: 3px solid var(--ink);
  border-radius: 36px;
  background: var(--paper);
  font-size: clamp(15px, 1.35vw, 20px);
  font-style: italic;
  line-height: 1.35;
  text-align: center;
  text-wrap: balance;
  animation: pop 0.25s;
}

/* He can't speak, so two small bubbles make this a thought. */
.thought::before, .thought::after {
  content: "";
  position: absolute;
  border: inherit;
  border-radius: 50%;
  background: inherit;
}

.thought::before { top: calc(100% + 8px); right: 16%; width: 28px; height: 22px }
.thought::after { top: calc(100% + 36px); right: 22%; width: 17px; height: 14px }

@media (max-width: 760px) {
  .headmaster { flex-flow: row-reverse wrap; align-items: center; gap: 4px 8px; margin-bottom: -3px }
  h2 { width: 100%; padding: 0 6px; border-width: 2px; font-size: 14px; line-height: 1.2 }
  .headmaster > div { flex: 1; min-width: 0 }
  svg { align-self: end; width: 26%; overflow: hidden }
  .thought { margin-bottom: 6px; padding: 2px 4px; border-width: 2px; border-radius: 16px; font-size: 13px; line-height: 1.2 }

  /* A title or a plea in very wide letters scrolls, so that it can't push the second shelf away. */
  h2, .thought span { display: block; overflow: hidden auto }
  h2 { max-height: calc(2lh + 4px) }
  .thought span { max-height: calc(5lh + 4px); padding: 2px }

  .thought::before { top: 24%; right: calc(100% + 5px); width: 13px; height: 12px }
  .thought::after { top: 30%; right: calc(100% + 21px); width: 9px; height: 8px }
}

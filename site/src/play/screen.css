.room { display: grid; grid-template: 1fr auto / minmax(0, 1fr); flex: 1 }

.stage {
  --wall: #7fa58c;
  position: relative;
  display: grid;
  grid-template-columns: minmax(0, 4fr) minmax(0, 6fr);
  gap: 24px;
  padding: 14px var(--margin);
  overflow: hidden;
  background:
    linear-gradient(to top, #5b3822 88px, var(--ink) 0 91px, transparent 0),
    repeating-linear-gradient(90deg, #fff2 0 26px, transparent 0 30px, #fff2 0 32px, transparent 0 64px),
    var(--wall);
}

.easel { padding: 10px var(--margin) 12px; border-top: 3px solid var(--ink); background: var(--floor) }

@media (max-width: 760px) {
  .stage { grid-template-columns: minmax(0, 1fr); align-content: end; gap: 0; padding-block: 8px }
  .easel { padding-block: 6px }
}

/* On a phone, the sum stays in sight while the shelves scroll. */
@media (max-width: 760px) and (min-height: 600px) {
  .easel { position: sticky; bottom: 0; z-index: 3 }
}

.room { display: flex; flex: 1; flex-direction: column }

.stage {
  --wall: #7fa58c;
  --pattern: repeating-linear-gradient(90deg, #fff2 0 26px, transparent 0 30px, #fff2 0 32px, transparent 0 64px);
  position: relative;
  display: grid;
  flex: 1;
  grid-template-columns: minmax(0, 4fr) minmax(0, 6fr);
  gap: 24px;
  padding: 14px var(--margin);
  overflow: clip;
  background:
    linear-gradient(to top, #5b3822 88px, var(--ink) 0 91px, transparent 0),
    var(--pattern),
    var(--wall);
}

[data-place="kitchen"] {
  --wall: #cfe3e4;
  --pattern: conic-gradient(from 90deg at 3px 3px, transparent 25%, #fff 0) 0 0 / 52px 52px;
}

[data-place="nature_room"] {
  --wall: #c9cf8b;
  --pattern: radial-gradient(#559a5544 5px, transparent 6px) 0 0 / 38px 38px;
}

[data-place="dormitory"] { --wall: #6479a8 }
[data-place="staff_room"] { --wall: #d9a39b }

[data-place="hall"] {
  --wall: #dcae5f;
  --pattern: repeating-conic-gradient(from 45deg, #fff2 0 25%, transparent 0 50%) 0 0 / 64px 64px;
}

[data-place="tower"] { --wall: #5c5177 }
[data-place="lost_property"] { --wall: #b0735c }

[data-place="tower"], [data-place="lost_property"] {
  --pattern: conic-gradient(from 90deg at 3px 3px, transparent 25%, #0002 0) 0 0 / 96px 48px;
}

.easel { padding: 10px var(--margin) 12px; border-top: 3px solid var(--ink); background: var(--floor) }

@media (max-width: 760px) {
  .stage { grid-template-columns: minmax(0, 1fr); align-content: start; gap: 0; padding-block: 4px }
}

@media (max-width: 760px), (max-height: 599px) { .easel { padding-block: 3px } }

/* The blackboard stays in sight while the shelves scroll. Its height varies, so it always leaves
   space for a shelf above it, and the keyboard's focus is scrolled into that space. */
@media screen and (min-height: 500px) {
  .room { --tallest-easel: calc(100dvh - 160px) }
  .easel { position: sticky; bottom: 0; z-index: 3; display: flex; flex-direction: column; max-height: var(--tallest-easel); overflow-y: auto }
  .stage :global(button) { scroll-margin-bottom: calc(var(--tallest-easel) + 8px) }
}

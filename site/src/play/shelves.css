.shelves {
  --plank: 34px;
  --knob: 28px;
  --picture: clamp(52px, 28dvh - 134px, 116px);
  align-self: center;
  border: 3px solid var(--ink);
  border-radius: 14px 14px 4px 4px;
  padding: 9px 9px 0;
  background: var(--wood);
  box-shadow: 8px 8px 0 #0002;
}

.shelf {
  display: grid;
  grid-template-columns: repeat(5, minmax(0, 1fr));
  margin: 0;
  padding: 0;
  list-style: none;
  position: relative;
}

/* This is the back of the bookcase, which shows above each plank. */
.shelf::before {
  content: "";
  position: absolute;
  inset: 0 0 var(--plank);
  border: 2px solid var(--ink);
  border-radius: 5px 5px 0 0;
  background: #f1e0ba;
  box-shadow: inset 0 9px 0 #6f432722;
}

.ornament, .dust { position: relative; height: calc(var(--picture) + var(--plank) + 12px); margin: 0 }

.dust::after {
  content: "";
  position: absolute;
  inset: auto 28% calc(var(--plank) + 5px);
  height: 8px;
  border: 2px dotted #a4693b88;
  border-radius: 50%;
}

.add { position: absolute; inset: 0; width: 100%; background: none }

.add :global(.picture) {
  position: absolute;
  inset: auto 0 calc(var(--plank) - 3px);
  width: var(--picture);
  margin: auto;
  transform-origin: 50% 90%;
  transition: scale 0.15s, opacity 0.15s;
}

.add:hover :global(.picture) { scale: 1.08 }
.in-line :global(.picture) { opacity: 0.3 }

.hinted { background: radial-gradient(closest-side at 50% 38%, #ffd23f 55%, transparent) }
.hinted:not(.in-line) :global(.picture) { animation: wobble 0.35s 6 }
@keyframes wobble { 25% { rotate: -8deg } 75% { rotate: 8deg } }

.tag {
  position: absolute;
  inset: auto calc(var(--knob) + 7px) 6px;
  display: flex;
  justify-content: center;
  border-radius: 3px;
  background: var(--paper);
  color: var(--ink);
  font: 700 13px/22px var(--font-letters);
}

.knob {
  display: grid;
  place-content: center;
  width: var(--knob);
  height: 28px;
  border: 2px solid var(--ink);
  border-radius: 14px;
  color: var(--ink);
  font: 700 19px/1 var(--font-letters);
}

.add .knob { position: absolute; left: 5px; bottom: 3px; background: #c4e3a4 }
.subtract { position: absolute; right: 0; bottom: 0; padding: 3px 5px; background: none }
.subtract .knob { background: #f7bdb4 }
.add:hover .knob, .subtract:hover .knob { scale: 1.12 }
[aria-pressed="true"].plain .knob { background: var(--ink); color: var(--paper) }

/* Four shelves take the height that three would. */
.shelves:has(.shelf:nth-child(4)) { --picture: clamp(52px, 21dvh - 104px, 116px) }

@media (max-width: 1180px) {
  .shelves { --plank: 53px; --knob: 30px; --picture: clamp(44px, 20dvh - 116px, 84px); padding: 5px 5px 0 }
  .shelves:has(.shelf:nth-child(4)) { --picture: clamp(44px, 15dvh - 104px, 84px) }
  .tag { inset: auto 3px 33px; font-size: 12px; line-height: 18px }
  .add .knob { left: auto; right: calc(50% + 1px) }
  .subtract { width: 50%; padding: 3px 1px; justify-content: start }
}

@media (max-width: 760px) {
  .ornament, .dust { height: calc(var(--picture) + var(--plank) + 4px) }
}

.blackboard {
  padding: 4px 20px 12px;
  border: 8px solid var(--wood);
  border-radius: 10px;
  outline: 3px solid var(--ink);
  background: radial-gradient(60% 90% at 25% 30%, #fff1, transparent), var(--slate);
  color: var(--chalk);
}

/* Where the easel is short of space, only the sum gives way. It scrolls, and starts at its end,
   which is where a press shows. */
.blackboard, .blackboard :global([role="tabpanel"]) { display: flex; flex-direction: column; min-height: 0 }
.scroller { display: flex; flex-direction: column-reverse; overflow: hidden auto; scrollbar-color: #fff7 transparent }
.scroller > * { flex: none }

.blackboard :global([role="tablist"]) { --foreground: var(--gold); flex: none; flex-wrap: wrap; border-color: #fff3; box-shadow: none; justify-content: center }
.blackboard :global([role="tab"]) { color: #c3d0c6; font: 700 15px var(--font-letters); letter-spacing: 0.08em }
.blackboard :global([role="tab"][aria-selected="true"]) { color: var(--gold); border-color: var(--gold) }

.sum, .line, .line li, .remainder { display: flex; align-items: center; justify-content: center; gap: 4px 10px }
.sum { flex-wrap: wrap; min-height: 124px; padding: 6px 0 }
.line { flex-wrap: wrap; margin: 0; padding: 0 }
.line li { margin: 0; animation: pop 0.2s }
.line .prompt { padding: 22px; border: 2px dashed #fff5; border-radius: 12px; font-style: italic }
.sign { font: 700 30px var(--font-letters) }

.term { display: grid; justify-items: center; gap: 3px; color: inherit; background: none }
.term :global(.picture) { width: 74px; padding: 5px; border-radius: 10px; background: var(--paper); transition: rotate 0.15s }
.term:hover :global(.picture) { rotate: -5deg }
.name { font: 700 18px var(--font-letters) }
.name span { padding: 0 1px }

.struck {
  color: #9db0a4;
  background: linear-gradient(120deg, transparent 45%, var(--pink-chalk) 46% 54%, transparent 55%);
}

.spare { max-width: 18rem; margin: 6px 0 0; color: var(--pink-chalk); text-align: center; overflow-wrap: anywhere }
.spare b { font: 700 18px var(--font-letters); letter-spacing: 0.15em }

.sum :global(.face) { --card-picture: 64px; rotate: -0.6deg; animation: pop 0.35s }
.dead-end p { max-width: 38rem; margin: 0; color: var(--pink-chalk); font-size: 1.15em; text-align: center }

footer { display: flex; flex-wrap: wrap; align-items: center; justify-content: end; gap: 8px }
footer p { flex: 1 1 18rem; margin: 0 }
footer :is(button, a):not(.primary) { border: 1px solid #fff7; background: none; color: var(--chalk) }
footer :is(button, a):not(.primary):hover { background: #fff2 }
.objection { color: var(--pink-chalk); animation: shake 0.3s }

/* A long line has many letters left over, which take less height if they're spread out. */
.scroller:has(li:nth-child(8)) .spare { max-width: 40rem }
.scroller:has(li:nth-child(8)) + footer p { flex-basis: 100% }

@media (max-width: 760px), (max-height: 599px) {
  .blackboard { padding: 0 6px 6px; border-width: 4px; font-size: 13px; line-height: 1.25 }
  .blackboard :global([role="tab"]) { min-height: 30px; padding: 0; font-size: 12px; letter-spacing: 0 }
  .blackboard :global([role="tablist"]) { gap: 0; justify-content: space-evenly }
  .blackboard :global([role="tabpanel"]) { margin: 0; padding: 0 }
  .sum, .line, .line li { gap: 4px }
  .sum { min-height: 0; padding: 3px 0 }
  .scroller:has(:global(.face)) ~ footer :global(svg) { display: none }
  .sum :global(.face) { --card-picture: 44px }
  .tile { height: 1.55em }
  .line .prompt { padding: 3px 14px }
  .sign { font-size: 18px }
  .term { gap: 0 }
  .term :global(.picture) { width: 42px; padding: 2px }
  .name, .spare b { font-size: 13px }
  .name span { padding: 0 }
  .remainder { width: 100% }
  .spare { margin: 0 }
  footer { justify-content: center; text-align: center; gap: 4px }
  footer :is(button, a) { padding-inline: 6px; font-size: 13px }
  footer p { flex-basis: 100% }
  .dead-end p { font-size: 1em }
}

/* Whatever holds a card can set --card-picture, which is the widest that its pictures may be. */
.face {
  display: flex;
  flex-wrap: wrap;
  align-items: center;
  justify-content: center;
  gap: clamp(2px, 0.6vw, 8px);
  max-width: 100%;
  padding: calc(var(--card-picture, 70px) / 4) 18px;
  border: 2px solid var(--ink);
  border-radius: 12px;
  background: var(--paper);
  box-shadow: inset 0 0 0 5px var(--paper), inset 0 0 0 7px var(--wine), 4px 5px 0 #0003;
  color: var(--wine);
}

/* A short sum's pictures shrink to fit one row. A long sum's keep to one size, and take more rows. */
figure { flex: 1; width: var(--card-picture, 70px); min-width: 28px; max-width: var(--card-picture, 70px); margin: 0 }
.face:has(figure:nth-of-type(6)) figure { flex: none; max-width: 11vw }

figcaption { display: flex; justify-content: center; color: var(--ink); font: 700 clamp(11px, 1.8vw, 20px) var(--font-letters) }
b { font: 700 min(5vw, var(--card-picture, 70px) / 2.8) var(--font-letters); white-space: nowrap }

.choices {
  display: flex;
  justify-content: center;
  gap: 10px;
  padding: 0 20px;
}

@media (width < 720px) {
  .choices { gap: 12px 8px; padding: 0 12px }
}

/* How big a choice is. Every window is in just one of these three, which gives the whole size.
   In a replay there's room above the picture for "Out at". */

@media (width >= 720px) and (height >= 480px) {
  .choice { flex: 0 1 min(270px, 33vh); padding: 8px 6px }
  .revealed .choice { flex: 0 1 min(270px, 33vh); padding: 16px 6px 4px }
}

/* An upright phone has two to a row, and three in a replay. */
@media (width < 720px) and (height >= 480px) {
  .choices { flex-wrap: wrap }
  .choice { flex: 0 0 min(50% - 4px, 21vh); padding: 2px }
  .revealed .choice { flex: 0 0 min((100% - 16px) / 3, 21vh); padding: 14px 2px 0 }

  /* A short one has no room for a third row in the round either. */
  @media (height < 680px) {
    .choices:has(> :nth-child(5)) .choice { flex-basis: min((100% - 16px) / 3, 21vh) }
  }
}

/* A phone on its side has just one row. */
@media (height < 480px) {
  .choice { flex: 0 1 36vh; padding: 2px }
  .revealed .choice { flex: 0 1 31vh; padding: 14px 2px 0 }
}

/* How a choice looks */

.choice {
  position: relative;
  min-width: 0;
  opacity: 1;
  transition: border-color 0.15s;
}

.choice:where(:enabled) { border-color: #5b5b8c }

.choice:where(:enabled):hover {
  border-color: var(--ink);
  background: #17172b;
}

.choice kbd {
  position: absolute;
  bottom: 5px;
  left: 5px;
  border: 0;
  background: none;
  box-shadow: none;
  color: var(--faint);
  font-size: 0.85rem;
}

@media (width < 720px) or (height < 480px) {
  .choice kbd { display: none }
}

.choice.hanging { --mark: var(--green) }
.choice.mistaken { --mark: var(--red) }

.choice.examined { background: #1f1f3d }

.choice:is(.hanging, .mistaken) {
  border-color: var(--mark);
  box-shadow: 0 0 0 1px var(--mark);
}

/* When a choice is ruled out is written above its picture, so that it hides no tube. */
.out {
  position: absolute;
  inset: 2px 0 auto;
  color: var(--ink);
  font-size: 0.75rem;
  line-height: 14px;
  text-align: center;
  white-space: nowrap;
}

@media (width < 720px) {
  .out { font-size: 0.7rem }
}

.struck .out { color: var(--red) }
.struck:not(.examined) :global(.sign) { opacity: 0.7 }

/* The stroke is thin and isn't neon, so that it can't hide a tube or pass for one. */
.struck::after {
  position: absolute;
  inset: 16px 4px 4px;
  background: linear-gradient(
    to top right,
    transparent calc(50% - 1.5px),
    var(--ink) calc(50% - 0.5px) calc(50% + 0.5px),
    transparent calc(50% + 1.5px)
  );
  content: "";
}

.tag {
  z-index: 1;
  position: absolute;
  bottom: -10px;
  left: 50%;
  padding: 1px 10px;
  border-radius: 999px;
  background: var(--mark);
  color: var(--night);
  font-size: 0.75rem;
  font-weight: 700;
  white-space: nowrap;
  translate: -50%;
}

.welcome {
  display: grid;
  grid-template-columns: minmax(0, 1fr);
  justify-items: center;
  gap: 22px;
  padding: 20px 20px 12px;
}

.welcome ol {
  display: grid;
  grid-template-columns: repeat(auto-fit, minmax(15rem, 1fr));
  gap: 12px 40px;
  width: 100%;
  max-width: 60rem;
  margin: 0;
  padding: 0;
  color: var(--faint);
  list-style: none;
}

.welcome li { margin: 0 }

.welcome b {
  display: block;
  color: var(--ink);
  font-size: 1.1rem;
}

@media (width < 720px) {
  .welcome { gap: 14px; padding-top: 10px; font-size: 0.9rem }
  .welcome ol { gap: 8px }
  .welcome b { font-size: 1rem }
}

/* This leaves room for "Recent nights" beside it. */
@media (width < 520px) {
  .welcome .primary:not(:only-child) { padding-inline: clamp(10px, 10vw - 18px, 26px) }
}

/* A night that was left */

.welcome.returning {
  gap: clamp(6px, 2vh, 22px);
  padding-top: clamp(6px, 2vh, 22px);
  text-align: center;
}

.standing {
  display: flex;
  gap: 36px;
}

.standing :global(b) { font-size: 1.1rem }

@media (width < 720px) or (height < 480px) {
  .standing :global(b) { font-size: 1rem }
}

.forfeit { color: var(--faint) }

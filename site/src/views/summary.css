.summary {
  inset-block-start: 18%;
  gap: 8px;
}

.summary p { max-width: 32rem }

.summary .total {
  color: #fff3d6;
  font-size: clamp(2.8rem, 10vh, 5rem);
  line-height: 1;
  text-shadow: 0 0 6px var(--amber), 0 0 28px var(--amber);
}

.summary .actions { margin-top: 10px }

.summary [role=status] {
  min-height: 1.5em;
  font-size: 0.85rem;
  overflow-wrap: anywhere;
}

@media (width < 720px) {
  .summary { inset-block-start: 12%; font-size: 0.9rem }
  .summary .actions :global(button) { padding-inline: 14px; font-size: 0.9rem }
}

/* On the narrowest phones, the main button has a row to itself. */
@media (width < 390px) {
  .summary { inset-block-start: 0 }
  .summary .actions { display: grid; grid-template-columns: auto auto }
  .summary .primary { grid-column: 1 / -1; justify-self: center }
}

/* The recap */

.recap {
  display: grid;
  grid-template-columns: repeat(6, 1fr);
  gap: 10px;
  margin: 16px 0 0;
  padding: 0 20px;
  list-style: none;
}

.recap li {
  display: grid;
  margin: 0;
}

.recap button {
  display: grid;
  grid-template-columns: minmax(0, 1fr);
  align-content: start;
  gap: 0;
  padding: 6px 6px 10px;
  font-size: 0.9rem;
  text-align: center;
}

.recap button:hover { border-color: var(--ink) }
.recap span { color: var(--faint) }
.recap small { font-size: inherit }
.recap b { color: var(--green) }
.missed b { color: var(--red) }
.missed :global(.sign) { opacity: 0.35 }

@media (width < 720px) {
  .recap { grid-template-columns: repeat(3, 1fr); gap: 6px; padding: 0 12px }
  .recap button { padding-inline: 2px; font-size: 0.75rem }
}

/* The lines scroll, and the heading and "Back" stay in sight. */

dialog.recent {
  display: flex;
  flex-direction: column;
  gap: 0;
  width: min(30rem, 100% - 16px);
  max-width: none;
  max-height: calc(100dvh - 16px);
  margin: auto;
  padding: 0;
  background: var(--night);
  color: var(--ink);
}

.recent::backdrop { background: rgb(7 7 14 / 0.8) }

/* The screen behind stays where it was scrolled to. */
:root:has(.recent) { overflow: hidden }

.recent header {
  display: flex;
  flex-wrap: nowrap;
  align-items: center;
  justify-content: space-between;
  margin: 0;
  padding: 12px 12px 6px 23px;
}

.recent header h2 { font-size: clamp(0.8rem, 4.8vw, 1.15rem) }
.recent header button { padding: 8px 18px }

.recent ol {
  display: grid;
  gap: 6px;
  margin: 0;
  padding: 6px 12px 12px;
  overflow-y: auto;
  scroll-padding-block: 6px;
  list-style: none;
}

.recent li { margin: 0 }
.recent p { padding: 0 23px 20px; color: var(--faint) }

.recent .line {
  display: grid;
  grid-template-columns: 1fr auto 5.4em;
  align-items: center;
  gap: 0.5em;
  width: 100%;
  min-height: 46px;
  padding: 2px 10px;
  font-size: clamp(0.8rem, 4.4vw, 1rem);
  font-variant-numeric: tabular-nums;
  line-height: 1.2;
  text-align: right;
  white-space: nowrap;
}

.recent .line:hover { border-color: var(--ink) }
.recent .name { display: grid; text-align: left }
.recent small { color: var(--faint); font-size: 0.8em }
.recent b { color: var(--amber); font-size: 1.15em }

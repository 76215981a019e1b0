@import "stet/look";

/* This has the colors, and the parts that several views share. Any other style is in the sheet
   beside its view, such as src/views/choices.css, which comes later and so wins a tie. */

@palette { color: #ff3896 }

:root {
  --night: #07070e;
  --panel: #0f0f1c;
  --edge: #2a2a44;
  --ink: #ecebf7;
  --faint: #a09fbd;
  --pink: #ff5aa8;
  --cyan: #4fdcff;
  --amber: #ffc247;
  --green: #5dff9b;
  --red: #ff7468;
  --par: #cdb4ff;
  --radius: 12px;
  --font-size: 16px;
}

:root, body, .game {
  background: var(--night);
  color: var(--ink);
}

h1, h2, p { margin: 0 }

button.primary {
  height: auto;
  padding: 12px 26px;
  border: 0;
  border-radius: 999px;
  background: var(--amber);
  box-shadow: 0 0 26px rgb(255 194 71 / 0.35);
  color: #1c1302;
  font-size: 1.05rem;
  font-weight: 700;
  white-space: nowrap;
}

button.primary:hover { background: #ffd680 }

button.secondary {
  height: auto;
  padding: 11px 22px;
  border: 1px solid #6b6b9c;
  border-radius: 999px;
  background: var(--panel);
  font-size: 1.05rem;
}

/* The buttons of the first screen and the summary. */
.row.actions { justify-content: center; gap: 12px }

/* A phone has no room for another row of them, so the lesser ones wrap their words instead. */
@media (width < 520px) {
  .row.actions {
    flex-wrap: nowrap;
    align-items: stretch;
    gap: 8px;
  }

  .row.actions .secondary {
    flex: 0 1 auto;
    min-width: min-content;
    min-height: 40px;
    padding: 2px 12px;
    font-size: 0.85rem;
    line-height: 1.15;
    white-space: normal;
  }
}

:focus-visible {
  outline: 2px solid var(--ink);
  outline-offset: 3px;
}

.panel {
  border: 1px solid var(--edge);
  border-radius: var(--radius);
  background: var(--panel);
}

/* A small caption over a large number. */
.figure {
  display: grid;
  line-height: 1.15;
  font-variant-numeric: tabular-nums;
  white-space: nowrap;
}

.figure small {
  color: var(--faint);
  font-size: 0.7rem;
  letter-spacing: 0.12em;
  text-transform: uppercase;
}

.figure b { font-size: 1.25rem }

@media (height < 480px) {
  .figure b { font-size: 1rem }
}

.game .par { color: var(--par) }
.game .friend-score { color: var(--amber) }

/* The strip below the street, with a graph on its track: the meter, or the replay's timeline. */
.dashboard {
  display: grid;
  align-items: center;
  gap: 24px;
  width: 100%;
  max-width: 68rem;
  min-height: 0;
  margin: 0 auto;
  padding-inline: 20px;
}

.track {
  position: relative;
  height: 40px;
}

.track > svg {
  display: block;
  width: 100%;
  height: 100%;
  overflow: visible;
}

@media (width < 720px) {
  .dashboard { min-height: 76px; padding-inline: 12px }
  .track { height: 28px }
}

@media (height < 480px) {
  .dashboard { min-height: 0 }
  .track { height: 20px }
}

/* Words and buttons that lie over the street, in the study and the summary. */
.briefing {
  position: absolute;
  inset: 30% 16px 0;
  display: grid;
  place-content: center;
  justify-items: center;
  gap: 14px;
  text-align: center;
}

.briefing h2 { font-size: clamp(1.3rem, 4vw, 2rem) }

.briefing p {
  max-width: 25rem;
  color: #c9c8e0;
}

@container (height < 300px) {
  .briefing {
    inset-block-start: 12%;
    gap: 8px;
    font-size: 0.85rem;
  }
}

/* The heading of the summary, and of the list of recent nights. */
h2.heading {
  color: var(--cyan);
  font-size: 1.15rem;
  letter-spacing: 0.16em;
  text-transform: uppercase;
}

@import "stet/look";

@palette { color: #ff3896 }

:root {
  --night: #07070e;
  --panel: #0f0f1c;
  --edge: #2a2a44;
  --ink: #ecebf7;
  --faint: #a09fbd;
  --pink: #ff5aa8;
  --cyan: #4fdcff;
  --amber: #ffc247;
  --green: #5dff9b;
  --red: #ff7468;
  --par: #cdb4ff;
  --radius: 12px;
  --font-size: 16px;
}

:root, body, .game {
  background: var(--night);
  color: var(--ink);
}

h1, h2, p { margin: 0 }

/* In a short window the street gives way, so that nothing has to be scrolled to. */
.game {
  display: grid;
  grid-template: auto minmax(clamp(130px, 100dvh - 350px, 230px), 1fr) auto auto / minmax(0, 1fr);
  max-width: 1680px;
  min-height: min(100dvh, 1040px);
  margin: 0 auto;
  padding: 0 0 16px;
}

button.primary {
  height: auto;
  padding: 12px 26px;
  border: 0;
  border-radius: 999px;
  background: var(--amber);
  box-shadow: 0 0 26px rgb(255 194 71 / 0.35);
  color: #1c1302;
  font-size: 1.05rem;
  font-weight: 700;
  white-space: nowrap;
}

button.primary:hover { background: #ffd680 }

:focus-visible {
  outline: 2px solid var(--ink);
  outline-offset: 3px;
}

.game:focus-visible { outline: none }

.panel {
  border: 1px solid var(--edge);
  border-radius: var(--radius);
  background: var(--panel);
}

/* A small caption over a large number. */
.figure {
  display: grid;
  line-height: 1.15;
  font-variant-numeric: tabular-nums;
  white-space: nowrap;
}

.figure small {
  color: var(--faint);
  font-size: 0.7rem;
  letter-spacing: 0.12em;
  text-transform: uppercase;
}

.figure b { font-size: 1.25rem }

@media (height < 480px) {
  .figure b { font-size: 1rem }
}

.game .par { color: var(--par) }

/* The strip below the street, with a graph on its track: the meter, or the replay's timeline. */
.dashboard {
  display: grid;
  align-items: center;
  gap: 24px;
  width: 100%;
  max-width: 68rem;
  min-height: 0;
  margin: 0 auto;
  padding-inline: 20px;
}

.track {
  position: relative;
  height: 40px;
}

.track > svg {
  display: block;
  width: 100%;
  height: 100%;
  overflow: visible;
}

@media (width < 720px) {
  .dashboard { min-height: 76px; padding-inline: 12px }
  .track { height: 28px }
}

@media (height < 480px) {
  .dashboard { min-height: 0 }
  .track { height: 20px }
}

/* The header */

.game > header {
  display: flex;
  align-items: center;
  gap: clamp(14px, 3vw, 36px);
  min-height: 58px;
  padding: 6px 20px;
}

.game > header .figure { text-align: right }
.game > header button { background: none }

h1 {
  margin-right: auto;
  color: #ffd9ec;
  font-size: clamp(0.85rem, 3.4vw, 1.35rem);
  font-weight: 400;
  letter-spacing: 0.16em;
  text-shadow: 0 0 5px var(--pink), 0 0 18px var(--pink);
  text-transform: uppercase;
}

h1 span {
  color: #d9f8ff;
  text-shadow: 0 0 5px var(--cyan), 0 0 18px var(--cyan);
}

.is-title h1 {
  margin-left: auto;
  padding-block: 10px;
  font-size: clamp(1.2rem, 5.4vw, 2.6rem);
}

/* The title hangs over the door, like the sign that it is. */
@media (width >= 960px) {
  .is-title > header {
    display: grid;
    grid-template-columns: 1fr auto 1fr;
  }

  .is-title h1 { grid-area: 1 / 2 }
  .is-title > header .best { grid-area: 1 / 1; justify-self: start; text-align: left }
  .is-title > header button { grid-area: 1 / 3; justify-self: end }
}

/* The street */

.street-area {
  position: relative;
  grid-area: 2 / 1;
  container-type: size;
}

/* A narrow window crops the road at the sides, but never the middle 640 pixels, where the sign is. */
.street {
  position: absolute;
  inset: 0;
  width: min(100cqw, 100cqh * 1440 / 560);
  max-width: none;
  height: min(100cqh, 100cqw * 560 / 640);
  margin: auto;
  object-fit: cover;
  mask: linear-gradient(90deg, transparent, #000 4%, #000 96%, transparent);
}

.briefing {
  position: absolute;
  inset: 30% 16px 0;
  display: grid;
  place-content: center;
  justify-items: center;
  gap: 14px;
  text-align: center;
}

.briefing h2 { font-size: clamp(1.3rem, 4vw, 2rem) }

.briefing p {
  max-width: 25rem;
  color: #c9c8e0;
}

@container (height < 300px) {
  .briefing {
    inset-block-start: 12%;
    gap: 8px;
    font-size: 0.85rem;
  }
}

/* The first screen */

.welcome {
  display: grid;
  grid-template-columns: minmax(0, 1fr);
  justify-items: center;
  gap: 22px;
  padding: 20px 20px 12px;
}

.welcome ol {
  display: grid;
  grid-template-columns: repeat(auto-fit, minmax(15rem, 1fr));
  gap: 12px 40px;
  width: 100%;
  max-width: 60rem;
  margin: 0;
  padding: 0;
  color: var(--faint);
  list-style: none;
}

.welcome li { margin: 0 }
.welcome .row { justify-content: center; gap: 12px }

.welcome b {
  display: block;
  color: var(--ink);
  font-size: 1.1rem;
}

.welcome.returning {
  gap: clamp(6px, 2vh, 22px);
  padding-top: clamp(6px, 2vh, 22px);
  text-align: center;
}

.standing {
  display: flex;
  gap: 36px;
}

@media (height < 480px) {
  .standing b { font-size: 1rem }
}

.forfeit { color: var(--faint) }

/* The end of a night */

.is-finished { grid-template-rows: auto minmax(340px, 1fr) auto }

.summary {
  inset-block-start: 18%;
  gap: 8px;
}

.summary h2, .recent h2 {
  color: var(--cyan);
  font-size: 1.15rem;
  letter-spacing: 0.16em;
  text-transform: uppercase;
}

.summary p { max-width: 32rem }

.summary .total {
  color: #fff3d6;
  font-size: clamp(2.8rem, 10vh, 5rem);
  line-height: 1;
  text-shadow: 0 0 6px var(--amber), 0 0 28px var(--amber);
}

.summary .row {
  justify-content: center;
  gap: 12px;
  margin-top: 10px;
}

.summary [role=status] {
  min-height: 1.5em;
  font-size: 0.85rem;
  overflow-wrap: anywhere;
}

.game .friend-score { color: var(--amber) }

button.secondary {
  height: auto;
  padding: 11px 22px;
  border: 1px solid #6b6b9c;
  border-radius: 999px;
  background: var(--panel);
  font-size: 1.05rem;
}

.recap {
  display: grid;
  grid-template-columns: repeat(6, 1fr);
  gap: 10px;
  margin: 16px 0 0;
  padding: 0 20px;
  list-style: none;
}

.recap li {
  display: grid;
  margin: 0;
}

.recap button {
  display: grid;
  grid-template-columns: minmax(0, 1fr);
  align-content: start;
  gap: 0;
  padding: 6px 6px 10px;
  font-size: 0.9rem;
  text-align: center;
}

.recap button:hover { border-color: var(--ink) }
.recap span { color: var(--faint) }
.recap small { font-size: inherit }
.recap b { color: var(--green) }
.missed b { color: var(--red) }
.missed .sign { opacity: 0.35 }

/* The list of recent nights. Its lines scroll, and its heading and "Back" stay in sight. */

dialog.recent {
  display: flex;
  flex-direction: column;
  gap: 0;
  width: min(30rem, 100% - 16px);
  max-width: none;
  max-height: calc(100dvh - 16px);
  margin: auto;
  padding: 0;
  background: var(--night);
  color: var(--ink);
}

.recent::backdrop { background: rgb(7 7 14 / 0.8) }

/* The screen behind stays where it was scrolled to. */
:root:has(.recent) { overflow: hidden }

.recent header {
  display: flex;
  flex-wrap: nowrap;
  align-items: center;
  justify-content: space-between;
  margin: 0;
  padding: 12px 12px 6px 23px;
}

.recent header h2 { font-size: clamp(0.8rem, 4.8vw, 1.15rem) }
.recent header button { padding: 8px 18px }

.recent ol {
  display: grid;
  gap: 6px;
  margin: 0;
  padding: 6px 12px 12px;
  overflow-y: auto;
  scroll-padding-block: 6px;
  list-style: none;
}

.recent li { margin: 0 }
.recent p { padding: 0 23px 20px; color: var(--faint) }

.recent .line {
  display: grid;
  grid-template-columns: 1fr auto 5.4em;
  align-items: center;
  gap: 0.5em;
  width: 100%;
  min-height: 46px;
  padding: 2px 10px;
  font-size: clamp(0.8rem, 4.4vw, 1rem);
  font-variant-numeric: tabular-nums;
  line-height: 1.2;
  text-align: right;
  white-space: nowrap;
}

.recent .line:hover { border-color: var(--ink) }
.recent .name { display: grid; text-align: left }
.recent small { color: var(--faint); font-size: 0.8em }
.recent b { color: var(--amber); font-size: 1.15em }

@media (width < 720px) {
  .game > header { padding-inline: 12px }

  .welcome { gap: 14px; padding-top: 10px; font-size: 0.9rem }
  .welcome ol { gap: 8px }
  .welcome b { font-size: 1rem }

  .summary { inset-block-start: 12%; font-size: 0.9rem }
  .summary .row button { padding-inline: 14px; font-size: 0.9rem }

  .recap {
    grid-template-columns: repeat(3, 1fr);
    gap: 6px;
    padding: 0 12px;
  }

  .recap button {
    padding-inline: 2px;
    font-size: 0.75rem;
  }
}

/* A phone has no room for another row of buttons, so the lesser ones wrap their words instead. */
@media (width < 520px) {
  :is(.welcome, .summary) .row {
    flex-wrap: nowrap;
    align-items: stretch;
    gap: 8px;
  }

  :is(.welcome, .summary) .row .secondary {
    flex: 0 1 auto;
    min-width: min-content;
    min-height: 40px;
    padding: 2px 12px;
    font-size: 0.85rem;
    line-height: 1.15;
    white-space: normal;
  }

  .welcome .primary:not(:only-child) { padding-inline: clamp(10px, 10vw - 18px, 26px) }
}

/* The summary's lines and buttons wrap on the narrowest phones. */
@media (width < 390px) {
  .summary .row { display: grid; grid-template-columns: auto auto }
  .summary .primary { grid-column: 1 / -1; justify-self: center }
  .is-finished { grid-template-rows: auto minmax(380px, 1fr) auto }
  .summary { inset-block-start: 0 }
}

/* Where it lets the timeline and every choice be seen together, the street gives way further. */
@media (height >= 600px) {
  .is-reviewing { grid-template-rows: auto minmax(150px, 1fr) }
}

/* A phone on its side has room for little but the puddle and the choices. */
@media (height < 480px) {
  .game { padding-bottom: 10px }
  .game > header { min-height: 0; padding-block: 0 }
}

/* A short, wide window has no room for the verdict below the puddle, so it goes beside it. */
@media (height < 620px) and (aspect-ratio >= 5 / 4) {
  .is-reviewing { grid-template: auto minmax(130px, 1fr) auto auto / minmax(0, 1fr) min(62%, 40rem) }
  .is-reviewing > :is(header, .dashboard, .caption, .choices) { grid-column: 1 / -1 }
}

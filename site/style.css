@import "stet/look";

@palette { color: #ff3896 }

:root {
  --night: #07070e;
  --panel: #0f0f1c;
  --edge: #2a2a44;
  --ink: #ecebf7;
  --faint: #a09fbd;
  --pink: #ff5aa8;
  --cyan: #4fdcff;
  --amber: #ffc247;
  --green: #5dff9b;
  --red: #ff7468;
  --radius: 12px;
  --font-size: 16px;
}

:root, body, .game {
  background: var(--night);
  color: var(--ink);
}

h1, h2, p { margin: 0 }

.game {
  display: grid;
  grid-template: auto minmax(260px, 1fr) auto auto / minmax(0, 1fr);
  max-width: 1680px;
  height: 100dvh;
  min-height: min-content;
  max-height: 1040px;
  margin: 0 auto;
  padding: 0 0 16px;
}

button.primary {
  height: auto;
  padding: 12px 26px;
  border: 0;
  border-radius: 999px;
  background: var(--amber);
  box-shadow: 0 0 26px rgb(255 194 71 / 0.35);
  color: #1c1302;
  font-size: 1.05rem;
  font-weight: 700;
  white-space: nowrap;
}

button.primary:hover { background: #ffd680 }

:focus-visible {
  outline: 2px solid var(--ink);
  outline-offset: 3px;
}

.game:focus-visible { outline: none }

/* A small caption over a large number. */
.figure {
  display: grid;
  line-height: 1.15;
  font-variant-numeric: tabular-nums;
  white-space: nowrap;
}

.figure small {
  color: var(--faint);
  font-size: 0.7rem;
  letter-spacing: 0.12em;
  text-transform: uppercase;
}

.figure b { font-size: 1.25rem }

/* The header */

.game > header {
  display: flex;
  align-items: center;
  gap: clamp(14px, 3vw, 36px);
  min-height: 58px;
  padding: 6px 20px;
}

.game > header .figure { text-align: right }

h1 {
  margin-right: auto;
  color: #ffd9ec;
  font-size: clamp(0.85rem, 3.4vw, 1.35rem);
  font-weight: 400;
  letter-spacing: 0.16em;
  text-shadow: 0 0 5px var(--pink), 0 0 18px var(--pink);
  text-transform: uppercase;
}

h1 span {
  color: #d9f8ff;
  text-shadow: 0 0 5px var(--cyan), 0 0 18px var(--cyan);
}

.is-title h1 {
  margin-left: auto;
  padding-block: 10px;
  font-size: clamp(1.2rem, 5.4vw, 2.6rem);
}

/* The stage */

.stage {
  position: relative;
  container-type: size;
}

/* A narrow window crops the road at the sides, but never the middle 640 pixels, where the sign is. */
.street {
  position: absolute;
  inset: 0;
  width: min(100cqw, 100cqh * 1440 / 560);
  max-width: none;
  height: min(100cqh, 100cqw * 560 / 640);
  margin: auto;
  object-fit: cover;
  mask: linear-gradient(90deg, transparent, #000 4%, #000 96%, transparent);
}

.briefing {
  position: absolute;
  inset: 30% 16px 0;
  display: grid;
  place-content: center;
  justify-items: center;
  gap: 14px;
  text-align: center;
}

.briefing h2 { font-size: clamp(1.3rem, 4vw, 2rem) }

.briefing p {
  max-width: 25rem;
  color: #c9c8e0;
}

/* The first screen */

.welcome {
  display: grid;
  justify-items: center;
  gap: 22px;
  padding: 20px 20px 12px;
}

.welcome ol {
  display: grid;
  grid-template-columns: repeat(auto-fit, minmax(15rem, 1fr));
  gap: 12px 40px;
  width: 100%;
  max-width: 60rem;
  margin: 0;
  padding: 0;
  color: var(--faint);
  list-style: none;
}

.welcome li { margin: 0 }

.welcome b {
  display: block;
  color: var(--ink);
  font-size: 1.1rem;
}

/* The dashboard, between the stage and the choices */

.dashboard {
  display: grid;
  grid-template-columns: 8.5rem 1fr 8.5rem;
  align-items: center;
  gap: 24px;
  width: 100%;
  max-width: 68rem;
  min-height: 92px;
  margin: 0 auto;
  padding: 8px 20px;
}

.prize { text-align: right }

.prize b {
  color: var(--amber);
  font-size: 2.1rem;
}

.urgent b { color: var(--red) }

.track {
  position: relative;
  height: 40px;
  margin-top: 22px;
}

.track > svg {
  display: block;
  width: 100%;
  height: 100%;
  overflow: visible;
}

.to-come { fill: #23243f }
.so-far { fill: #2f9dc0 }

.splash {
  position: absolute;
  bottom: 100%;
  color: var(--amber);
  font-size: 1.15rem;
  line-height: 1.2;
  translate: -50%;
}

.splash.past { color: #55556f }

/* The choices */

.choices {
  display: flex;
  justify-content: center;
  gap: 10px;
  padding: 0 20px;
}

.choice {
  position: relative;
  flex: 0 1 min(270px, 33vh);
  min-width: 0;
  padding: 8px 6px;
  border: 1px solid var(--edge);
  border-radius: var(--radius);
  background: var(--panel);
  opacity: 1;
  transition: border-color 0.15s, opacity 0.3s;
}

.choice:enabled { border-color: #5b5b8c }

.choice:enabled:hover {
  border-color: var(--ink);
  background: #17172b;
}

.choice kbd {
  position: absolute;
  bottom: 5px;
  left: 5px;
  border: 0;
  background: none;
  box-shadow: none;
  color: var(--faint);
  font-size: 0.85rem;
}

.choice.passed-over { opacity: 0.45 }
.choice.hanging { --mark: var(--green) }
.choice.mistaken { --mark: var(--red) }

.choice:is(.hanging, .mistaken) {
  border-color: var(--mark);
  box-shadow: 0 0 0 1px var(--mark);
}

.tag {
  position: absolute;
  bottom: -10px;
  left: 50%;
  padding: 1px 10px;
  border-radius: 999px;
  background: var(--mark);
  color: var(--night);
  font-size: 0.75rem;
  font-weight: 700;
  white-space: nowrap;
  translate: -50%;
}

.sign {
  display: block;
  width: 100%;
  height: auto;
  fill: none;
  stroke-linecap: round;
  stroke-linejoin: round;
}

.halo {
  opacity: 0.16;
  stroke-width: 190;
}

.glass { stroke-width: 68 }

@media (width < 720px) {
  .game > header { padding-inline: 12px }

  .dashboard {
    grid-template-columns: 4.6rem 1fr 5.6rem;
    gap: 18px;
    min-height: 76px;
    padding-inline: 12px;
  }

  .prize b { font-size: 1.6rem }
  .track { height: 28px }

  .choices {
    flex-wrap: wrap;
    gap: 12px 8px;
    padding: 0 12px;
  }

  .choice {
    flex: 0 0 min(50% - 4px, 22vh);
    padding: 2px;
  }

  .choice kbd { display: none }
}

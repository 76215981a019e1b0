/* The page's grid */

/* In a short window the street gives way, so that nothing has to be scrolled to. */
.game {
  display: grid;
  grid-template: auto minmax(clamp(130px, 100dvh - 350px, 230px), 1fr) auto auto / minmax(0, 1fr);
  max-width: 1680px;
  min-height: min(100dvh, 1040px);
  margin: 0 auto;
  padding: 0 0 16px;
}

.game:focus-visible { outline: none }

.street-area {
  position: relative;
  grid-area: 2 / 1;
  container-type: size;
}

@media (height < 480px) {
  .game { padding-bottom: 10px }
}

/* Where it lets the timeline and every choice be seen together, the street gives way further. */
@media (height >= 600px) {
  .is-reviewing { grid-template-rows: auto minmax(150px, 1fr) }
}

/* A short, wide window has no room for the verdict below the puddle, so it goes beside it. */
@media (height < 620px) and (aspect-ratio >= 5 / 4) {
  .is-reviewing { grid-template: auto minmax(130px, 1fr) auto auto / minmax(0, 1fr) min(62%, 40rem) }
  .is-reviewing > :global(:is(header, .dashboard, .caption, .choices)) { grid-column: 1 / -1 }
}

.is-finished { grid-template-rows: auto minmax(340px, 1fr) auto }

/* The summary's lines and buttons wrap on the narrowest phones. */
@media (width < 390px) {
  .is-finished { grid-template-rows: auto minmax(380px, 1fr) auto }
}

/* The header */

.game > header {
  display: flex;
  align-items: center;
  gap: clamp(14px, 3vw, 36px);
  min-height: 58px;
  padding: 6px 20px;
}

.game > header :global(.figure) { text-align: right }
.game > header button { background: none }

@media (width < 720px) {
  .game > header { padding-inline: 12px }
}

@media (height < 480px) {
  .game > header { min-height: 0; padding-block: 0 }
}

h1 {
  margin-right: auto;
  color: #ffd9ec;
  font-size: clamp(0.85rem, 3.4vw, 1.35rem);
  font-weight: 400;
  letter-spacing: 0.16em;
  text-shadow: 0 0 5px var(--pink), 0 0 18px var(--pink);
  text-transform: uppercase;
}

h1 span {
  color: #d9f8ff;
  text-shadow: 0 0 5px var(--cyan), 0 0 18px var(--cyan);
}

.is-title h1 {
  margin-left: auto;
  padding-block: 10px;
  font-size: clamp(1.2rem, 5.4vw, 2.6rem);
}

/* The title hangs over the door, like the sign that it is. */
@media (width >= 960px) {
  .is-title > header {
    display: grid;
    grid-template-columns: 1fr auto 1fr;
  }

  .is-title h1 { grid-area: 1 / 2 }
  .is-title > header .best { grid-area: 1 / 1; justify-self: start; text-align: left }
  .is-title > header button { grid-area: 1 / 3; justify-self: end }
}

.clearest { --mark: var(--cyan) }
.ended { --mark: var(--amber) }
.readable { --mark: var(--par) }

/* The verdict and the close-ups. In a large window they lie over the street, round the puddle. */

.review {
  position: relative;
  display: grid;
  grid-area: 2 / 1;
  grid-template: "verdict verdict" auto "clearest ended" 1fr / 1fr 1fr;
  justify-self: center;
  align-items: center;
  width: 100%;
  max-width: 74rem;
  padding: 10px 20px 0;
}

.verdict {
  grid-area: verdict;
  justify-self: center;
  padding: 0.4em 1.5em 0.5em;
  background: rgb(7 7 14 / 0.86);
  /* It has to fit above the reflection. */
  font-size: clamp(0.85rem, 2.1vh, 1rem);
  line-height: 1.35;
  text-align: center;
}

.verdict h2 {
  color: var(--red);
  font-size: 1.5em;
}

.verdict.right h2 { color: var(--green) }

.moment {
  display: grid;
  gap: 8px;
  width: clamp(110px, 19vh, 170px);
  padding: 8px;
  background: rgb(7 7 14 / 0.86);
  text-align: center;
}

.moment.ended { justify-self: end }
.moment:hover, .moment[aria-pressed=true] { border-color: var(--mark) }
.moment small { color: var(--mark) }

.moment canvas {
  width: 100%;
  height: auto;
  border-radius: 8px;
  background: var(--panel);
}

.moment .figure span {
  color: var(--faint);
  font-size: 0.85rem;
}

/* With no room beside the puddle, they go below it. */
@media (width < 960px) or (height < 620px) or (aspect-ratio < 5 / 4) {
  .review {
    grid-area: auto;
    grid-template-columns: repeat(2, minmax(0, 1fr));
    gap: 8px;
    max-width: 36rem;
    padding: 4px 12px 0;
  }

  .verdict {
    padding: 0;
    border: 0;
    font-size: clamp(0.8rem, 1.9vh, 0.9rem);
    line-height: 1.25;
  }

  .verdict h2 { font-size: 1.35em }

  .moment {
    grid-template-columns: minmax(0, 62px) 1fr;
    align-items: center;
    width: 100%;
    padding: 5px;
    text-align: left;
  }

  .moment small { letter-spacing: 0.03em; white-space: normal }
}

/* A short, wide window has no room below it either, so app.css gives them a column of their own. */
@media (height < 620px) and (aspect-ratio >= 5 / 4) {
  .review {
    grid-area: 2 / 2;
    align-self: center;
    gap: 4px 8px;
    max-width: none;
    padding: 0 8px 2px 4px;
  }
}

@media (height < 480px) {
  .moment { grid-template-columns: minmax(0, 46px) 1fr; gap: 6px; padding: 3px }
}

/* The controls */

.replaying { grid-template-columns: auto 1fr auto; padding-block: 2px 0 }

@media (width < 720px) {
  .replaying { gap: 10px }
  .replaying button.primary { padding-inline: 16px }

  /* On one line, it would leave no room for the timeline. */
  .replaying button.back {
    width: 7.5em;
    padding: 6px 8px;
    font-size: 0.8rem;
    line-height: 1.25;
    white-space: normal;
  }
}

@media (height < 480px) {
  .replaying { padding-block: 0 }
}

/* The timeline */

.track { margin-block: 18px }
.track > svg { background: var(--panel) }
.clarity { fill: #454a8c }

.marker {
  position: absolute;
  inset-block: 0;
  border-left: 2px solid var(--mark);
  translate: -50%;
}

/* Another line shows through this one when they're at the same instant. */
.marker.readable { border-left-style: dashed }

/* A label is centered on its line, but never leaves its own stretch of the track. */
.label {
  --from: 0%;
  --to: 100%;
  --width: 9ch;
  --other-width: 4ch;

  position: absolute;
  top: 100%;
  left: clamp(var(--from), var(--at) - var(--width) / 2, var(--to) - var(--width));
  width: var(--width);
  color: var(--mark);
  font-size: 0.75rem;
  font-weight: 700;
  line-height: 18px;
  text-align: center;
}

.label.clearest { top: auto; bottom: 100% }
.label.ended { --width: 4ch; --other-width: 9ch }

/* The two below the graph divide it between them. */
.label.first { --to: clamp(var(--width), var(--between), 100% - var(--other-width)) }
.label.second { --from: clamp(var(--other-width), var(--between), 100% - var(--width)) }

.playhead {
  position: absolute;
  top: 50%;
  width: 14px;
  height: 14px;
  border-radius: 50%;
  background: var(--ink);
  box-shadow: 0 0 0 2px var(--night);
  translate: -50% -50%;
}

.track:has(:focus-visible) .playhead { outline: 2px solid var(--ink); outline-offset: 3px }

/* The real slider is unseen. It's wider than the graph by its thumb, so that the two line up. */
.track input {
  position: absolute;
  inset: 0 -8px;
  width: calc(100% + 16px);
  max-width: none;
  height: 100%;
  margin: 0;
  opacity: 0;
  cursor: ew-resize;
}

/* The line below the timeline */

.caption {
  padding: 0 12px 4px;
  font-size: clamp(0.8rem, min(1.9vh, 3.6vw), 1rem);
  line-height: 1.25;
  text-align: center;
}

@media (height < 480px) {
  .caption { padding-bottom: 2px }
}

.hint { color: var(--faint) }

@import "stet/look";

@palette { color: #f2be45; gray: warm }

:root {
  --font-sans: "Iowan Old Style", "Palatino Linotype", Palatino, Georgia, "Liberation Serif", serif;
  --font-heading: var(--font-sans);
  --font-size: 17px;
  --gold: #f2be45;
  --cream: #fbf0d8;
  --border-red: #6d1727;
  --night: #171f4d;
}

/* The picture has a red border with its inscription, as a miniature does. */
main {
  display: grid;
  grid-template: minmax(0, 1fr) auto / minmax(0, 1fr);
  height: 100dvh;
  padding: 8px 8px 0;
  background: var(--border-red);
  color: var(--cream);
}

.stage {
  position: relative;
  container-type: size;
  outline: 2px solid var(--gold);
}

.stage::after {
  content: "";
  position: absolute;
  inset: 0;
  background: url(/grain.svg);
  pointer-events: none;
}

canvas {
  display: block;
  width: 100%;
  height: 100%;
  touch-action: none;
  user-select: none;
}

/* It lies on the water below the devas' bank, away from the nectar and from a hand that churns. */
.again {
  position: absolute;
  top: 60%;
  right: 2%;
  white-space: nowrap;
}

/* On an upright phone, that's where a thumb rests on the track. */
@media (aspect-ratio < 3 / 4) {
  .again {
    inset: auto auto 1.5rem 50%;
    translate: -50%;
  }
}

/* It lies in the deep water, away from the track, and high enough to clear the notice below. */
.another {
  position: absolute;
  right: 2%;
  bottom: 1.25rem;
}

/* If the track is down there, `layout.perch` says how high it lies, and it narrows to fit. */
.another.perched {
  max-width: 35cqw;
  padding-block: 0;
  padding-inline: 0.5rem;
  line-height: 1.1;
  white-space: normal;
}

/* It lies in a corner of the deep water, below the track and away from Shiva. */
.unkept {
  position: absolute;
  bottom: 0;
  left: 0;
  margin: 0;
  padding: 0 0.4rem;
  background: var(--night);
  color: var(--cream);
  font-size: clamp(0.7rem, 1.3vw, 0.9rem);
  font-style: italic;
  line-height: 1.4;
  pointer-events: none;
}

.unkept:empty {
  padding: 0;
}

main > footer {
  display: grid;
  grid-template-columns: 10rem 1fr 10rem;
  align-items: center;
  gap: 0 1rem;
  height: 5.5rem;
  padding: 0 0.75rem;
}

h1 {
  margin: 0;
  color: var(--gold);
  font-size: 1.15rem;
  font-style: italic;
  font-weight: 400;
  line-height: 1.2;
}

.telling,
.tally,
.inscription p {
  margin: 0;
}

.telling {
  color: var(--cream);
  font-size: 0.85rem;
  line-height: 1.15;
}

.tally {
  display: flex;
  gap: 5px;
  padding-top: 4px;
}

.tally span {
  width: 12px;
  height: 12px;
  border: 1px solid var(--gold);
  border-radius: 50%;
  background: linear-gradient(var(--gold), var(--gold)) bottom no-repeat;
}

/* A high contrast theme would drop the gradient, so the beads take its colors themselves. */
@media (forced-colors: active) {
  .tally span {
    --gold: CanvasText;
    forced-color-adjust: none;
  }
}

.inscription {
  text-align: center;
  text-wrap: balance;
  line-height: 1.3;
}

.headline {
  font-size: 1.45rem;
}

.detail {
  color: var(--gold);
  font-size: 1.12rem;
}

.controls {
  display: flex;
  justify-content: end;
}

.controls > button {
  color: var(--gold);
}

dialog {
  border: 2px solid var(--gold);
  background: var(--night);
  color: var(--cream);
}

.tale {
  width: min(40rem, 100vw - 2rem);
}

.tale :is(h2, h3) {
  color: var(--gold);
  outline: none;
}

.tale p {
  color: inherit;
}

.tale .source {
  font-style: italic;
}

@media (width < 1050px) or (height < 520px) {
  main > footer {
    grid-template-columns: 7.25rem 1fr 7.25rem;
    gap: 0 0.5rem;
    height: 4.5rem;
    padding: 0;
  }

  h1,
  .detail {
    font-size: 0.92rem;
  }

  .headline {
    font-size: 1.08rem;
  }

  .telling {
    font-size: 0.8rem;
  }
}

@media (width < 760px) {
  main > footer {
    grid-template: 6.25rem 4.25rem / 1fr auto;
    height: auto;
    padding: 0 0.25rem;
  }

  .inscription {
    grid-area: 1 / 1 / 2 / 3;
  }
}

/* A small phone on its side has no room for the title, which is left for a screen reader. */
@media (480px <= width < 760px) and (height < 520px) {
  main > footer {
    grid-template: auto auto / 1fr auto;
    align-content: center;
    height: 4.5rem;
  }

  .inscription {
    grid-area: 1 / 1 / 3 / 2;
  }

  .headline {
    font-size: min(1.08rem, 2.8vw);
  }

  .detail {
    font-size: min(0.92rem, 2.6vw);
  }

  .telling {
    padding-top: 2px;
    font-size: 12px;
    line-height: 1;
  }

  .tally {
    margin-top: 4px;
    padding-top: 0;
  }

  /* On a touch screen the buttons are taller, and leave 28 pixels for the name and the beads. */
  @media (pointer: coarse) {
    .tally span {
      width: 10px;
      height: 10px;
    }
  }

  h1 {
    position: absolute;
    width: 1px;
    height: 1px;
    overflow: hidden;
    clip-path: inset(50%);
  }
}

/* The room, and the frame of the page. It's always dark, so that the wires can glow.

   In all of the styles, a query that sets the size of words is in pixels, so that larger text never
   gets a smaller style. One that rearranges things to make room for words is in ems. */

:root {
  --night: #140b2b;
  --gold: #ffc247;
  --cream: #fff4dc;
  --lilac: #bfb2e6;
  --radius: 12px;
  --font-heading: ui-rounded, "Avenir Next", "Trebuchet MS", system-ui, sans-serif;

  /* How much larger than usual the browser's text is. Words that grow with the window add this. */
  --extra: max(0px, 1rem - 16px);

  /* `clamp(a, var(--if-larger), b)` is `a` with the usual text, and `b` with any that's larger. */
  --if-larger: calc(1000 * var(--extra));
  background: var(--night);

  /* A drag that misses its piece mustn't pull the page down to reload it. */
  overscroll-behavior-y: none;
}

/* This fills the window, and is taller only when there's no room in that. */
.studio {
  display: grid;
  grid-template: auto 1fr auto auto / minmax(0, 1fr);
  gap: clamp(6px, 1.4vh, 16px);
  min-height: 100dvh;
  padding: 10px clamp(8px, 2vw, 28px) 14px;
  overflow: clip;
  color: var(--cream);
  outline: none;
  background:
    conic-gradient(from 128deg at 4% -6%, transparent, #ff5fd21c 9deg 17deg, transparent 26deg),
    conic-gradient(from 206deg at 96% -6%, transparent, #48c8ff1c 9deg 17deg, transparent 26deg),
    radial-gradient(ellipse 70% 26% at 50% 100%, #55248a66, transparent),
    radial-gradient(ellipse 75% 60% at 50% 38%, #311a63, transparent),
    var(--night);
}

/* The stage is as large as will fit, and keeps the shape of its drawing. `--cabinet` is the
   display's share of its height.

   The pad and the applause lie over the tray, so `--room` is always kept for them under the display.
   With the usual text they shrink to `--tight` before the page scrolls. With larger text they get
   `--ample`, which holds all of their words. */
.stage-area {
  --tight: 3.5rem;
  --ample: calc(3rem + 136px);
  --room: clamp(var(--tight), var(--if-larger), var(--ample));
  --least-display: min(6rem + 10 * var(--extra), min(90vw / var(--aspect), 90svh) * var(--cabinet));
  display: grid;
  place-items: center;
  min-height: calc(var(--least-display) + var(--room));
  container-type: size;
}

.stage {
  --height: min(min(100cqw, 1500px) / var(--aspect), 100cqh, (100cqh - var(--room)) / var(--cabinet));
  --past-tray: max(0px, var(--room) - var(--height) * (1 - var(--cabinet)));
  position: relative;
  width: calc(var(--height) * var(--aspect));
  margin-bottom: var(--past-tray);
}

/* The narrower the stage, the more rows their words and buttons take. */
@media (min-width: 64em) {
  .stage-area { --ample: calc(4.5rem + 34px); }
}

@media (width < 29em) {
  .stage-area { --tight: 6rem; --ample: calc(4.5rem + 136px); }
}

@media (width < 20em) {
  .stage-area { --tight: var(--ample); --ample: calc(5.5rem + 180px); }
}

.stage > svg {
  display: block;
  width: 100%;
  overflow: visible;
  touch-action: pan-y;
  user-select: none;
  -webkit-user-select: none;
  -webkit-tap-highlight-color: transparent;
}

#stage path, .figure path {
  fill: none;
  stroke-linecap: round;
  stroke-linejoin: round;
}

/* This keeps its height, so that the stage doesn't jump as the words change. */
.remark {
  display: grid;
  place-items: center;
  min-height: 1.5em;
  margin: 0;
  color: var(--lilac);
  font-size: 1.05rem;
  line-height: 1.3;
  text-align: center;
}

.tone-warning { color: #ffa3b5; }
.tone-cheer { color: var(--gold); }

.controls, .controls > div {
  display: flex;
  flex-wrap: wrap;
  justify-content: center;
  gap: 6px;
}

.controls { gap: 6px 24px; white-space: nowrap; }

/* The pad's buttons stand in for the piece's here, and the others mustn't shift when they do. */
.controls > div:first-child { min-width: 20em; }
.controls > div:first-child > button { flex-grow: 1; }

.studio button:not(.primary) {
  min-height: 44px;
  border-color: #ffffff24;
  background: #ffffff12;
  color: var(--cream);
  touch-action: manipulation;
}

/* The look exempts a pressed button from forced colors, which would leave it with those above. */
.studio button[aria-pressed] { forced-color-adjust: auto; }

.studio button:not(.primary):enabled:hover { background: #ffffff26; }

.controls kbd { border-color: #ffffff24; background: none; color: var(--lilac); }

@media (hover: none), (max-width: 60em), (max-height: 520px) {
  .controls kbd { display: none; }
}

@media (max-width: 53.75em) {
  .controls { column-gap: 12px; }
  .controls > div:first-child { min-width: 17.5em; }
  .controls button { gap: 4px; padding-inline: 8px; }
}

@media (max-width: 45em) {
  .remark { min-height: 2.6em; }
}

@media (max-width: 720px), (max-height: 520px) and (orientation: landscape) {
  .remark { font-size: 0.95rem; }
  .controls { display: grid; grid-template-columns: repeat(8, 1fr); gap: 4px; }
  .controls > div { display: contents; }

  .controls button {
    flex-direction: column;
    gap: 2px;
    min-width: 0;
    height: calc(1.5rem + 30px);
    padding: 0;
    font-size: 0.7rem;
    line-height: 1.1;
    white-space: normal;
  }

  .controls svg { width: 20px; height: 20px; }
}

@media (width < 20em) {
  .remark { min-height: 4em; }
  .controls { grid-template-columns: repeat(4, 1fr); }
}

@media (width < 14em) {
  .remark { min-height: 5.3em; }
}

/* A phone on its side has no height to spare, so the buttons go beside the stage. */
@media (max-height: 520px) and (orientation: landscape) and (min-width: 29em) {
  .studio {
    grid-template: "top top" auto "stage controls" 1fr "remark controls" auto / minmax(0, 1fr) 7.5rem;
    gap: 2px 10px;
    padding-block: 4px;
  }

  .studio > .top-bar { grid-area: top; }
  .stage-area { grid-area: stage; }

  /* The longest line has to fit in these rows, or the stage would jump. */
  .remark {
    grid-area: remark;
    min-height: clamp(1.3em, var(--if-larger), 2.7em);
    font-size: clamp(0.7rem, 2.05vw + var(--extra), 0.85rem);
  }

  .controls {
    grid-area: controls;
    grid-template-columns: 1fr 1fr;
    align-content: center;
  }

  @media (width < 35.5em) {
    .stage-area { --tight: 6rem; --ample: calc(4.5rem + 136px); }
    .remark { min-height: 2.7em; }
  }
}

/* The room, and the frame of the page. It's always dark, so that the wires can glow. */

:root {
  --night: #140b2b;
  --gold: #ffc247;
  --cream: #fff4dc;
  --lilac: #bfb2e6;
  --radius: 12px;
  --font-heading: ui-rounded, "Avenir Next", "Trebuchet MS", system-ui, sans-serif;
  background: var(--night);
}

.studio {
  display: flex;
  flex-direction: column;
  gap: clamp(6px, 1.4vh, 16px);
  height: 100dvh;
  min-height: 320px;
  padding: 10px clamp(8px, 2vw, 28px) 14px;
  overflow: clip;
  color: var(--cream);
  outline: none;
  background:
    conic-gradient(from 128deg at 4% -6%, transparent, #ff5fd21c 9deg 17deg, transparent 26deg),
    conic-gradient(from 206deg at 96% -6%, transparent, #48c8ff1c 9deg 17deg, transparent 26deg),
    radial-gradient(ellipse 70% 26% at 50% 100%, #55248a66, transparent),
    radial-gradient(ellipse 75% 60% at 50% 38%, #311a63, transparent),
    var(--night);
}

/* The stage is as large as will fit, and keeps the shape of its drawing. */
.stage-area {
  display: grid;
  flex: 1;
  place-items: center;
  min-height: 0;
  container-type: size;
}

.stage {
  position: relative;
  width: min(100cqw, 100cqh * var(--aspect), 1500px);
}

.stage > svg {
  display: block;
  width: 100%;
  overflow: visible;
  touch-action: none;
  user-select: none;
  -webkit-user-select: none;
  -webkit-tap-highlight-color: transparent;
}

#stage path, .figure path {
  fill: none;
  stroke-linecap: round;
  stroke-linejoin: round;
}

/* This keeps its height, so that the stage doesn't jump as the words change. */
.remark {
  display: grid;
  place-items: center;
  min-height: 1.5em;
  margin: 0;
  color: var(--lilac);
  font-size: 1.05rem;
  line-height: 1.3;
  text-align: center;
}

.tone-warning { color: #ffa3b5; }
.tone-cheer { color: var(--gold); }

.controls, .controls > div {
  display: flex;
  justify-content: center;
  gap: 6px;
}

.controls { gap: 24px; white-space: nowrap; }

/* The pad's buttons stand in for the piece's here, and the others mustn't shift when they do. */
.controls > div:first-child { min-width: 20em; }
.controls > div:first-child > button { flex-grow: 1; }

.studio button:not(.primary) {
  min-height: 44px;
  border-color: #ffffff24;
  background: #ffffff12;
  color: var(--cream);
  touch-action: manipulation;
}

/* The look exempts a pressed button from forced colors, which would leave it with those above. */
.studio button[aria-pressed] { forced-color-adjust: auto; }

.studio button:not(.primary):enabled:hover { background: #ffffff26; }

.controls kbd { border-color: #ffffff24; background: none; color: var(--lilac); }

@media (hover: none), (max-width: 960px), (max-height: 520px) {
  .controls kbd { display: none; }
}

@media (max-width: 860px) {
  .controls { gap: 12px; }
  .controls > div:first-child { min-width: 17.5em; }
  .controls button { gap: 4px; padding-inline: 8px; }
}

@media (max-width: 720px), (max-height: 520px) and (orientation: landscape) {
  .remark { min-height: 2.6em; font-size: 0.95rem; }
  .controls { gap: 4px; }
  .controls > div { display: contents; }

  .controls button {
    flex: 1;
    flex-direction: column;
    gap: 2px;
    min-width: 0;
    height: 54px;
    padding: 0;
    font-size: 0.7rem;
    line-height: 1.1;
    white-space: normal;
  }

  .controls svg { width: 20px; height: 20px; }
}

/* A phone on its side has no height to spare, so the buttons go beside the stage. */
@media (max-height: 520px) and (orientation: landscape) {
  .studio {
    display: grid;
    grid-template: "top top" auto "stage controls" 1fr "remark controls" auto / 1fr 120px;
    gap: 2px 10px;
    padding-block: 4px;
  }

  .studio > .top-bar { grid-area: top; }
  .stage-area { grid-area: stage; }

  /* The longest line has to fit in one row, or the stage would jump. */
  .remark { grid-area: remark; min-height: 1.3em; font-size: clamp(0.7rem, 2.05vw, 0.85rem); }

  .controls {
    display: grid;
    grid-area: controls;
    grid-template-columns: 1fr 1fr;
    align-content: center;
  }
}

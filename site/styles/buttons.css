/* How every button looks, and the row of controls under the stage. */

.studio button:not(.primary) {
  min-height: 44px;
  border-color: #ffffff24;
  background: #ffffff12;
  color: var(--cream);
  touch-action: manipulation;
}

/* The look exempts a pressed button from forced colors, which would leave it with those above. */
.studio button[aria-pressed] { forced-color-adjust: auto; }

.studio button:not(.primary):enabled:hover { background: #ffffff26; }

.controls, .controls > div {
  display: flex;
  flex-wrap: wrap;
  justify-content: center;
  gap: 6px;
}

.controls { gap: 6px 24px; white-space: nowrap; }

/* The pad's buttons stand in for the piece's here, and the others mustn't shift when they do. */
.controls > div:first-child { min-width: 20em; }
.controls > div:first-child > button { flex-grow: 1; }

.controls kbd { border-color: #ffffff24; background: none; color: var(--lilac); }

@media (hover: none), (max-width: 60em), (max-height: 520px) {
  .controls kbd { display: none; }
}

@media (max-width: 53.75em) {
  .controls { column-gap: 12px; }
  .controls > div:first-child { min-width: 17.5em; }
  .controls button { gap: 4px; padding-inline: 8px; }
}

/* On a phone each control's name goes under its icon. */
@media (max-width: 720px), (max-height: 520px) and (orientation: landscape) {
  .controls { display: grid; grid-template-columns: repeat(8, 1fr); gap: 4px; }
  .controls > div { display: contents; }

  .controls button {
    flex-direction: column;
    gap: 2px;
    min-width: 0;
    height: calc(1.5rem + 30px);
    padding: 0;
    font-size: 0.7rem;
    line-height: 1.1;
    white-space: normal;
  }

  .controls svg { width: 20px; height: 20px; }
}

@media (width < 20em) {
  .controls { grid-template-columns: repeat(4, 1fr); }
}

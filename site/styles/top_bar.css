/* The show's name, the question and the round. */

.top-bar {
  display: grid;
  grid-template: "logo question buttons" / 1fr minmax(0, auto) minmax(max-content, 1fr);
  align-items: center;
  gap: 4px 16px;
}

.logo {
  display: grid;
  grid-area: logo;
  margin: 0;
  font-size: 1.7rem;
  font-style: italic;
  line-height: 1;
  white-space: nowrap;
}

.logo span:first-child {
  color: #fff0f8;
  text-shadow: 0 0 3px #ff4fa3, 0 0 10px #ff4fa3, 0 0 26px #ff4fa3;
}

.logo span:last-child {
  margin-top: 3px;
  color: #e2fbff;
  font-size: 0.5em;
  letter-spacing: 0.24em;
  text-shadow: 0 0 3px #2fd8ff, 0 0 12px #2fd8ff;
  text-transform: uppercase;
}

.question { grid-area: question; min-width: 0; }

.demand {
  margin: 0;
  font-size: clamp(1.05rem, min(4.8vw, 4vh) + 1.5 * var(--extra), 2rem);
  text-align: center;
}

.top-buttons {
  display: flex;
  flex-wrap: wrap;
  grid-area: buttons;
  justify-content: end;
  gap: 6px;
  white-space: nowrap;
}

.top-buttons .icon { width: 44px; }
.round-button { font-weight: 700; }

@media (max-width: 68.75em) and (min-height: 560px),
  (max-width: 45em) and ((orientation: portrait) or (min-height: 440px)),
  (width < 35em) {
  .top-bar { display: flex; flex-wrap: wrap; gap: 10px 6px; }
  .top-buttons { margin-left: auto; }
  .question { order: 1; width: 100%; }
}

@media (max-width: 480px), (max-height: 520px) {
  .logo { font-size: 1.25rem; }
}

@media (max-width: 359px) {
  .logo { font-size: 1rem; }
}

@media (max-width: 30em), (max-height: 520px) {
  .top-buttons { gap: 4px; }
  .round-button .stars { display: none; }
}

@media (width < 22.5em) {
  .round-button > svg { display: none; }
  .studio .round-button { padding-inline: 8px; }
}

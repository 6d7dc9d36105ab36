/* The show's name, the question and the round. */

.top-bar {
  display: grid;
  grid-template: "logo question buttons" / 1fr minmax(0, auto) 1fr;
  align-items: center;
  gap: 4px 16px;
}

.logo {
  display: grid;
  grid-area: logo;
  margin: 0;
  font-size: 1.7rem;
  font-style: italic;
  line-height: 1;
  white-space: nowrap;
}

.logo span:first-child {
  color: #fff0f8;
  text-shadow: 0 0 3px #ff4fa3, 0 0 10px #ff4fa3, 0 0 26px #ff4fa3;
}

.logo span:last-child {
  margin-top: 3px;
  color: #e2fbff;
  font-size: 0.5em;
  letter-spacing: 0.24em;
  text-shadow: 0 0 3px #2fd8ff, 0 0 12px #2fd8ff;
  text-transform: uppercase;
}

.question { grid-area: question; min-width: 0; }

.demand {
  margin: 0;
  font-size: clamp(1.05rem, min(4.8vw, 4vh), 2rem);
  text-align: center;
}

.top-buttons {
  display: flex;
  grid-area: buttons;
  justify-content: end;
  gap: 6px;
  white-space: nowrap;
}

.top-buttons .icon { width: 44px; }
.round-button { font-weight: 700; }

@media (max-width: 1100px) and (min-height: 560px),
  (max-width: 720px) and ((orientation: portrait) or (min-height: 440px)) {
  .top-bar { grid-template: "logo buttons" "question question" / 1fr auto; gap: 10px 6px; }
}

@media (max-width: 480px), (max-height: 520px) {
  .logo { font-size: 1.25rem; }
  .top-buttons { gap: 4px; }
  .round-button .stars { display: none; }
}

@media (max-width: 359px) {
  .logo { font-size: 1rem; }
  .round-button > svg { display: none; }
  .studio .round-button { padding-inline: 8px; }
}

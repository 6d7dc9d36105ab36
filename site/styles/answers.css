/* The answers that have been found, and the panel that greets a new one. */

/* The row never grows, since that would move the display. If the face-down answers don't fit, they
   wrap out of sight together. */
.answers {
  position: relative;
  display: flex;
  flex-wrap: wrap;
  justify-content: safe center;
  gap: 0 6px;
  height: 1.875rem;
  margin-top: 4px;
  overflow: clip;
  font-size: 0.85rem;
}

.so-far, .face-down { height: 100%; }
.so-far { display: flex; align-items: center; gap: 10px; min-width: 0; }
.so-far .count { margin: 0; color: var(--lilac); }
.count { white-space: nowrap; }

.answer-list {
  display: flex;
  flex-wrap: wrap;
  align-items: center;
  justify-content: center;
  gap: 6px;
  margin: 0;
  padding: 0;
  font-size: 0.85rem;
  list-style: none;
}

.answer-list li {
  margin: 0;
  padding: 1px 12px;
  border: 1px dashed #8f7fc7;
  border-radius: 99px;
  color: var(--lilac);
  font-weight: 700;
}

.answer-list .found {
  border: 1px solid var(--gold);
  background: #ffc24722;
  color: var(--gold);
}

.crowded { overflow: visible; }
.crowded :is(.so-far, .face-down) { visibility: hidden; }

.studio .answers > button {
  position: absolute;
  height: 100%;
  min-height: 0;
  gap: 4px;
  padding: 0 8px 0 12px;
  border: 1px solid var(--gold);
  border-radius: 99px;
  color: var(--gold);
  font-size: inherit;
}

/* This makes it as tall to a finger as the other buttons. */
.answers > button::after { content: ""; position: absolute; inset: -8px 0; }

.answers [role=dialog] { border: 2px solid #e0a23c; background: #1b1138; }

/* The look makes this as wide as a narrow window, without allowing for the page's scroll bar. */
@media (width < 21em) {
  .answers [role=dialog] { min-width: 0; max-width: 100%; }
}

/* In a low window the stage is narrow, so this takes all the width that's beside it too. */
.over-tray {
  position: absolute;
  inset: auto calc(50% - 50cqw) calc(-1 * var(--past-tray));
  display: grid;
  place-items: center;
  container-type: size;
}

.won .cell { opacity: 0; }

/* stage.css keeps room for this, and has the sizes that it goes by. */
.applause {
  display: grid;
  justify-items: center;
  gap: var(--applause-gap);
  text-align: center;
  animation: rise 0.5s 0.25s backwards;
}

.applause p { margin: 0; font-size: clamp(0.85rem, 3.6cqw + var(--extra), 1rem); }

.applause > div {
  display: flex;
  flex-wrap: wrap;
  justify-content: center;
  gap: var(--applause-gap);
}

.applause :is(button, .button) {
  min-height: var(--applause-button);
  padding-inline: 20px;
  font-size: 1rem;
}

.star { color: #7c6cb0; }
.star.earned { color: var(--gold); fill: var(--gold); }
.stars { display: inline-flex; gap: 1px; }

.star-list {
  display: flex;
  max-width: 100cqw;
  margin: 0;
  padding: 0;
  color: var(--lilac);
  font-size: 0.8rem;
  list-style: none;
}

.star-list li {
  display: grid;
  justify-items: center;
  align-content: start;
  width: 6.4em;
  margin: 0;
}

.star-list li.earned { color: var(--gold); }
.star-list .star { width: var(--applause-star); height: var(--applause-star); stroke-width: 1.4; }

.star-list .star.earned {
  filter: drop-shadow(0 0 10px #ffb52e99);
  animation: pop 0.5s 0.45s backwards cubic-bezier(0.3, 1.8, 0.5, 1);
}

.star-list li:nth-child(2) .star { animation-delay: 0.6s; }
.star-list li:nth-child(3) .star { animation-delay: 0.75s; }

/* As the room shrinks, the sentence goes first, and then the names of the stars. */
@container (max-height: 170px) {
  .star-list .star { width: 30px; height: 30px; }
}

@container ((max-height: 170px) and (max-width: 860px)) or (max-height: 70px) {
  .applause p { display: none; }
}

@container ((max-height: 170px) and (max-width: 860px)) or (max-width: 440px) {
  .applause :is(button, .button) { padding-inline: 12px; font-size: 0.9rem; }
}

@container (max-height: 104px) and (max-width: 570px) {
  .star-list li { width: auto; font-size: 0; }
}

/* A long, low tray has room for only one row. */
@container ((max-height: 170px) and (min-width: 570px)) or ((max-height: 104px) and (min-width: 400px)) {
  .applause { grid-auto-flow: column; align-items: center; gap: clamp(8px, 2cqw, 20px); }
  .applause p { max-width: 13em; }
  .applause > div { flex-wrap: nowrap; }
}

@keyframes pop {
  from { scale: 0; }
}

@keyframes rise {
  from { opacity: 0; translate: 0 14px; }
}

@media (prefers-reduced-motion: reduce) {
  .applause, .star-list .star.earned { animation: none; }
}

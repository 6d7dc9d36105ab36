/* The host's line. It keeps its height, so that the stage doesn't jump as the words change. */

.remark {
  display: grid;
  place-items: center;
  min-height: 1.5em;
  margin: 0;
  color: var(--lilac);
  font-size: 1.05rem;
  line-height: 1.3;
  text-align: center;
}

.tone-warning { color: #ffa3b5; }
.tone-cheer { color: var(--gold); }

@media (max-width: 720px), (max-height: 520px) and (orientation: landscape) {
  .remark { font-size: 0.95rem; }
}

/* The narrower the window, the more rows the longest line takes. */
@media (max-width: 45em) {
  .remark { min-height: 2.6em; }
}

@media (width < 20em) {
  .remark { min-height: 4em; }
}

@media (width < 14em) {
  .remark { min-height: 5.3em; }
}

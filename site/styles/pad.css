/* The pencil's pad. It takes all the room below the display, where the tray was, so nothing has to
   move for it. */

.under-display {
  position: absolute;
  inset: auto calc(50% - 50cqw) calc(50% - 50cqh - var(--past-tray) / 2);
  container-type: size;
}

.pencilling :is(.cell, .piece:not(.placed)) { opacity: 0; }

.chooser { fill: transparent; cursor: pointer; }

.chooser.chosen {
  fill: #2fd8ff14;
  stroke: #2fd8ff;
  stroke-width: 1.5px;
  vector-effect: non-scaling-stroke;
}

.pad {
  --gap: clamp(2px, 3cqh, 8px);
  display: grid;
  grid-template: "positions tally" 4fr "keys keys" 5fr / minmax(0, 1fr) auto;
  gap: var(--gap) 10px;
  max-width: 42.5rem;
  height: min(100%, 8.75rem);
  margin-inline: auto;
  padding-top: clamp(2px, 10cqh - 5px, 16px);
}

.studio .pad button {
  min-width: 0;
  height: 100%;
  min-height: 0;
  padding: 0;
  border-radius: 8px;
  font-size: clamp(1rem, 18cqh + var(--extra), 1.35rem);
  font-weight: 700;
  line-height: 1;
  outline-offset: -1px;
}

.positions {
  display: flex;
  grid-area: positions;
  align-items: center;
  gap: var(--gap);
  min-height: 0;
}

.studio .pad .positions button {
  flex: 0 1 3.25rem;
  border: 1px dashed #8f7fc7;
  background: #0b0719;
}

.studio .pad .positions [aria-pressed=true] { border: 3px solid #2fd8ff; }
.studio .pad .clashing { color: #ffa3b5; text-decoration: line-through 2px; }

.pad-tally {
  display: grid;
  grid-area: tally;
  align-content: center;
  justify-items: end;
  margin: 0;
  font-size: clamp(0.75rem, 14cqh + var(--extra), 1rem);
  line-height: clamp(1.05em, 18cqh, 1.35em);
  white-space: nowrap;

  /* The longest tally fits in this, so the positions keep still as it changes. */
  width: 11em;
}

.digit-keys {
  display: grid;
  grid-area: keys;
  grid-template-columns: repeat(10, 1fr);
  gap: var(--gap);
  min-height: 0;
}

/* On a narrow pad the tally gets a row of its own. */
@container (max-width: 25rem) or ((max-width: 35rem) and (min-height: 130px)) {
  .pad {
    --gap: 3px;
    grid-template: "tally" auto "positions" 4fr "keys" 5fr / minmax(0, 1fr);
  }

  .positions { justify-content: center; }

  .pad-tally {
    display: flex;
    flex-wrap: wrap;
    justify-content: space-between;
    width: auto;
    font-size: clamp(0.75rem, 4cqw + var(--extra), 1rem);
    line-height: 1.3;
  }

  /* The first takes a whole line exactly when the longest two wouldn't fit, whatever they say now. */
  .pad-tally span:first-child { flex-basis: calc((22em - 100%) * 1000); }
}

/* With the height for it, the digits take two rows. */
@container (max-width: 35rem) and (min-height: 145px) {
  .pad {
    --gap: clamp(3px, 2.5cqh, 8px);
    grid-template-rows: auto 1fr 2fr;
    height: min(100%, 14.375rem);
  }

  .digit-keys { grid-template-columns: repeat(5, 1fr); }
}

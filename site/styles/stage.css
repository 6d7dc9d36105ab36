/* The stage is as large as will fit, and keeps the shape of its drawing. `--cabinet` is the
   display's share of its height.

   The pad and the applause lie over the tray, so `--room` is always kept for them under the display.
   With the usual text they shrink to `--tight` before the page scrolls. With larger text they get
   `--ample`, which holds all of their words.

   `--ample` goes by the height of the applause, and the pad fits itself to that. Its rems are for
   words, at up to 1.5rem a line, and its pixels are for the parts that don't grow with the text.
   After a change to either, run slow/text_sizes.mjs. */
.stage-area {
  /* answers.css draws the applause with these. */
  --applause-star: 40px;
  --applause-button: 44px;
  --applause-gap: 8px;

  /* The applause starts where the tray does. That's `tray_gap` in layout.stet below the display,
     which comes to just under this on the widest stage. */
  --above-tray: 34px;

  /* The stars, the sentence and the buttons, one above another, with 2 pixels to spare: 136 in all. */
  --stacked: calc(var(--above-tray) + var(--applause-star) + var(--applause-button) + 2 * var(--applause-gap) + 2px);

  /* The stars' names take a line, and so does the sentence. */
  --ample: calc(3rem + var(--stacked));
  --tight: 3.5rem;
  --room: clamp(var(--tight), var(--if-larger), var(--ample));
  --least-display: min(6rem + 10 * var(--extra), min(90vw / var(--aspect), 90svh) * var(--cabinet));
  display: grid;
  place-items: center;
  min-height: calc(var(--least-display) + var(--room));
  container-type: size;
}

.stage {
  --height: min(min(100cqw, 1500px) / var(--aspect), 100cqh, (100cqh - var(--room)) / var(--cabinet));
  --past-tray: max(0px, var(--room) - var(--height) * (1 - var(--cabinet)));
  position: relative;
  width: calc(var(--height) * var(--aspect));
  margin-bottom: var(--past-tray);
}

/* In a wide window the three go side by side, and the tallest is the sentence, at up to three lines. */
@media (min-width: 64em) {
  .stage-area { --ample: calc(4.5rem + var(--above-tray)); }
}

/* In a narrow one the sentence takes a second line. */
@media (width < 29em) {
  .stage-area { --tight: 6rem; --ample: calc(4.5rem + var(--stacked)); }
}

/* In the narrowest the stars' names wrap too, and the buttons take a second row: 180 pixels in all.
   The tray is close under so small a display, which leaves enough for the gap between the rows. */
@media (width < 20em) {
  .stage-area {
    --tight: var(--ample);
    --ample: calc(5.5rem + var(--stacked) + var(--applause-button));
  }
}

.stage > svg {
  display: block;
  width: 100%;
  overflow: visible;
  touch-action: pan-y;
  user-select: none;
  -webkit-user-select: none;
  -webkit-tap-highlight-color: transparent;
}

#stage path, .figure path {
  fill: none;
  stroke-linecap: round;
  stroke-linejoin: round;
}

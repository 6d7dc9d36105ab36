/* A phone on its side has no height to spare, so the buttons go beside the stage. This
   overrides studio.css, stage.css, remark.css and buttons.css, so it's imported after them. */

@media (max-height: 520px) and (orientation: landscape) and (min-width: 29em) {
  .studio {
    grid-template: "top top" auto "stage controls" 1fr "remark controls" auto / minmax(0, 1fr) 7.5rem;
    gap: 2px 10px;
    padding-block: 4px;
  }

  .studio > .top-bar { grid-area: top; }
  .stage-area { grid-area: stage; }

  /* The longest line has to fit in these rows, or the stage would jump. */
  .remark {
    grid-area: remark;
    min-height: clamp(1.3em, var(--if-larger), 2.7em);
    font-size: clamp(0.7rem, 2.05vw + var(--extra), 0.85rem);
  }

  .controls {
    grid-area: controls;
    grid-template-columns: 1fr 1fr;
    align-content: center;
  }

  /* Beside the buttons, the stage is then as narrow as in stage.css's narrow window. */
  @media (width < 35.5em) {
    .stage-area { --tight: 6rem; --ample: calc(4.5rem + var(--stacked)); }
    .remark { min-height: 2.7em; }
  }
}

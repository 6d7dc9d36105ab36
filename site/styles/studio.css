/* The room, and the frame of the page. It's always dark, so that the wires can glow.

   In all of the styles, a query that sets the size of words is in pixels, so that larger text never
   gets a smaller style. One that rearranges things to make room for words is in ems. */

:root {
  --night: #140b2b;
  --gold: #ffc247;
  --cream: #fff4dc;
  --lilac: #bfb2e6;
  --radius: 12px;
  --font-heading: ui-rounded, "Avenir Next", "Trebuchet MS", system-ui, sans-serif;

  /* How much larger than usual the browser's text is. Words that grow with the window add this. */
  --extra: max(0px, 1rem - 16px);

  /* `clamp(a, var(--if-larger), b)` is `a` with the usual text, and `b` with any that's larger. */
  --if-larger: calc(1000 * var(--extra));
  background: var(--night);

  /* A drag that misses its piece mustn't pull the page down to reload it. */
  overscroll-behavior-y: none;
}

/* This fills the window, and is taller only when there's no room in that. */
.studio {
  display: grid;
  grid-template: auto 1fr auto auto / minmax(0, 1fr);
  gap: clamp(6px, 1.4vh, 16px);
  min-height: 100dvh;
  padding: 10px clamp(8px, 2vw, 28px) 14px;
  overflow: clip;
  color: var(--cream);
  outline: none;
  background:
    conic-gradient(from 128deg at 4% -6%, transparent, #ff5fd21c 9deg 17deg, transparent 26deg),
    conic-gradient(from 206deg at 96% -6%, transparent, #48c8ff1c 9deg 17deg, transparent 26deg),
    radial-gradient(ellipse 70% 26% at 50% 100%, #55248a66, transparent),
    radial-gradient(ellipse 75% 60% at 50% 38%, #311a63, transparent),
    var(--night);
}

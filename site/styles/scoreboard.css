/* The cabinet and what's printed on it. */

.frame {
  fill: #7a1740;
  stroke: #e0a23c;
  stroke-width: 4;
}

.glass {
  fill: #0b0719;
  stroke: #e0a23c;
  stroke-width: 3;
}

.bulb {
  fill: #ffdf94;
  stroke: #ffb43d40;
  stroke-width: 8;
  paint-order: stroke;
  opacity: 0.8;
}

.window {
  fill: #171030;
  stroke: #2b2050;
  stroke-width: 2;
}

.sockets {
  stroke: #30255a;
  stroke-width: 19;
}

/* A stencil is hatched, and has square ends and no glow. It's wider than a wire, so it shows on
   either side of one. */
#stage .stencil {
  stroke: #b9b4cf;
  stroke-width: 30;
  stroke-dasharray: 4 6;
  stroke-linecap: butt;
  opacity: 0.7;
}

#stage .stencil.clashing { stroke: #ffa3b5; }

.cross {
  stroke: #ffa3b5;
  stroke-width: 1.5px;
  vector-effect: non-scaling-stroke;
}

.sign {
  fill: var(--cream);
  font: 700 50px var(--font-heading);
  text-anchor: middle;
  dominant-baseline: central;
}

.candidate rect {
  fill: transparent;
  transition: fill 0.25s;
}

.candidate path {
  stroke: #231a42;
  transition: stroke 0.25s;
}

.candidate.possible path { stroke: #cfc3f5; }
.candidate.shown rect { fill: var(--gold); }
.candidate.shown path { stroke: #241300; }

/* A whole or pencilled digit's empty bars fade, so that it's easier to read. */
.sockets { transition: stroke 0.3s; }
.place.whole .sockets, .place:has(.stencil) .sockets { stroke: #221a43; }
.place.broken .sockets { stroke: #6b1d35; }
.won .place.whole .sockets { stroke: #1a1234; }
.won .sign { fill: var(--gold); }

.won .bulb {
  opacity: 1;
  animation: chase 0.9s linear 8;
}

.won .bulb.phase-1 { animation-delay: -0.6s; }
.won .bulb.phase-2 { animation-delay: -0.3s; }

@keyframes chase {
  0% { fill: white; stroke: #ffd166cc; }
  70% { opacity: 0.45; }
}

@media (prefers-reduced-motion: reduce) {
  .won .bulb { animation: none; }
}

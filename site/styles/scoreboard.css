/* The cabinet and what's printed on it. */

.frame {
  fill: #7a1740;
  stroke: #e0a23c;
  stroke-width: 4;
}

.glass {
  fill: #0b0719;
  stroke: #e0a23c;
  stroke-width: 3;
}

.bulb {
  fill: #ffd98a;
  stroke: #ffb43d55;
  stroke-width: 8;
  paint-order: stroke;
  opacity: 0.55;
}

.window {
  fill: #171030;
  stroke: #2b2050;
  stroke-width: 2;
}

.sockets {
  stroke: #30255a;
  stroke-width: 19;
}

.sign {
  fill: var(--cream);
  font: 700 50px var(--font-heading);
  text-anchor: middle;
  dominant-baseline: central;
}

.candidate rect {
  fill: transparent;
  transition: fill 0.25s;
}

.candidate path {
  stroke: #231a42;
  transition: stroke 0.25s;
}

.candidate.possible path { stroke: #cfc3f5; }
.candidate.shown rect { fill: var(--gold); }
.candidate.shown path { stroke: #241300; }

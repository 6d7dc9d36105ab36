/* The wires, and the tray that they wait in. */

.tint-0 { --tint: #ff4fa3; }
.tint-1 { --tint: #2fd8ff; }
.tint-2 { --tint: #8dff4f; }
.tint-3 { --tint: #ff9636; }
.tint-4 { --tint: #b47bff; }
.tint-5 { --tint: #ffe840; }
.tint-6 { --tint: #25f0b4; }
.tint-7 { --tint: #ff5548; }
.tint-8 { --tint: #5c86ff; }

.bare-wire {
  stroke: color-mix(in srgb, var(--tint) 50%, #3a3355);
  stroke-width: 5;
}

.halo {
  stroke: var(--tint);
  stroke-width: 24;
  opacity: 0.6;
}

.gas {
  stroke: var(--tint);
  stroke-width: 15;
}

.core {
  stroke: color-mix(in srgb, var(--tint) 18%, white);
  stroke-width: 5.5;
}

.ticks {
  stroke: color-mix(in srgb, var(--tint) 45%, #140b2b);
  stroke-width: 6;
}

.cell {
  fill: #0b071955;
  stroke: #ffffff12;
  stroke-width: 2;
  transition: fill 0.2s, stroke 0.2s, opacity 0.3s;
}

.cell.filled {
  fill: #0b0719bb;
  stroke: #ffffff26;
  cursor: grab;
}

.cell.selected {
  stroke: var(--tint);
  stroke-width: 4;
}

.piece {
  cursor: grab;
  outline: none;
  transition: transform 0.26s cubic-bezier(0.2, 0.9, 0.3, 1);
}

.piece .body { transition: transform 0.22s ease-out; }
.piece.dragged { transition: none; }
#stage.dragging, #stage.dragging * { cursor: grabbing; }

/* This wide stroke catches the pointer even while it's hidden, and shows to mark the selected piece
   out of the tray. Tests can tell what's hidden, but not what's transparent. */
.grip {
  visibility: hidden;
  stroke: color-mix(in srgb, var(--tint) 24%, transparent);
  stroke-width: 46;
  pointer-events: stroke;
}

.halo, .ghost-wire { pointer-events: none; }
.piece.selected:is(.placed, .dragged) .grip { visibility: visible; }
.piece:hover .halo, .piece.selected .halo { opacity: 0.9; }

/* A loose piece has no power. */
.piece.loose .halo { opacity: 0; }
.piece.loose .core { stroke: #1a1033; }

.handle {
  fill: #ffffff0a;
  stroke: var(--tint);
  stroke-width: 3;
  stroke-dasharray: 3 12;
  stroke-linecap: round;
  cursor: grab;
}

.ghost-wire {
  stroke: var(--tint);
  stroke-width: 19;
  opacity: 0.38;
}

.won .piece { --tint: #ffb52e; }
.won .halo { opacity: 1; }
.won .bare-wire { stroke: #4a3832; }
.won .ticks { opacity: 0; }
.halo, .gas, .core { transition: stroke 0.4s, opacity 0.2s; }

/* Every wire is gold by now, so the mark is blue, and has no glow over it to wash it out. */
.won .grip { stroke: #4468ff99; }
.won .piece.selected .halo { opacity: 0; }

.spark {
  fill: var(--tint);
  opacity: 0;
  pointer-events: none;
  animation: fly 1.3s cubic-bezier(0.1, 0.7, 0.3, 1);
}

@keyframes fly {
  0%, 55% { opacity: 1; }
  100% { translate: var(--flight); }
}

@media (pointer: coarse) {
  .grip { stroke-width: 60; }
}

@media (prefers-reduced-motion: reduce) {
  .piece, .piece .body { transition: none; }
  .spark { display: none; }
}

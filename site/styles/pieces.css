/* The wires, and the tray that they wait in. */

.tint-0 { --tint: #ff4fa3; }
.tint-1 { --tint: #2fd8ff; }
.tint-2 { --tint: #8dff4f; }
.tint-3 { --tint: #ff9636; }
.tint-4 { --tint: #b47bff; }
.tint-5 { --tint: #ffe840; }
.tint-6 { --tint: #25f0b4; }
.tint-7 { --tint: #ff5548; }
.tint-8 { --tint: #5c86ff; }
.tint-9 { --tint: #ffb8ec; }

.piece .link {
  stroke: color-mix(in srgb, var(--tint) 50%, #3a3355);
  stroke-width: 5;
}

.halo {
  stroke: var(--tint);
  stroke-width: 24;
  opacity: 0.6;
}

.gas {
  stroke: var(--tint);
  stroke-width: 15;
}

.core {
  stroke: color-mix(in srgb, var(--tint) 18%, white);
  stroke-width: 5.5;
}

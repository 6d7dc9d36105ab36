/* The dialogs. */

dialog.panel {
  width: min(45rem, 100% - 20px);
  max-width: none;
}

dialog.panel, dialog.confirm {
  border: 2px solid #e0a23c;
  background: #1b1138;
  color: var(--cream);
}

dialog.panel::backdrop, dialog.confirm::backdrop { background: #07031299; }

.panel-top {
  display: flex;
  align-items: center;
  justify-content: space-between;
}

.panel-top h2 { margin: 0; font-size: 1.5rem; }
.panel-top button { flex: none; width: 44px; }

.panel h3 {
  margin: 18px 0 8px;
  color: var(--gold);
  font-size: 0.8rem;
  letter-spacing: 0.14em;
  text-transform: uppercase;
}

.star-total { margin: 0; color: var(--lilac); }

.start-over {
  display: flex;
  flex-wrap: wrap;
  align-items: center;
  justify-content: space-between;
  gap: 8px;
  margin-top: 8px;
}

.start-over p { flex: 1; margin: 0; }
.start-over button { flex: none; }
.studio .confirm-buttons button.danger { border-color: #ffa3b5; color: #ffa3b5; }

.tiles {
  display: grid;
  grid-template-columns: repeat(auto-fill, minmax(clamp(4.5rem, 30%, 7.375rem), 1fr));
  gap: 8px;
}

.tile {
  display: grid;
  justify-items: center;
  gap: 3px;
  padding: 9px 4px;
  border: 2px solid #352766;
  border-radius: var(--radius);
  background: #0f0924;
  color: var(--cream);
  text-decoration: none;
}

.tile.solved { border-color: #8a6426; }
.tile:hover { background: #2a1c56; }
.tile[aria-current] { border-color: #2fd8ff; box-shadow: 0 0 14px #2fd8ff66; }
.blanks { color: var(--lilac); letter-spacing: 0.1em; }

.help { font-size: 0.95rem; line-height: 1.5; }
.help p, .help ul { margin: 0; }
.help ul { padding-left: 1.2em; }
.help ul + p, .help p + ul { margin-top: 8px; }

.with-figure {
  display: flex;
  flex-wrap: wrap;
  align-items: center;
  justify-content: center;
  gap: 10px 20px;
  margin-top: 10px;
}

.with-figure ul { flex: 1 1 16.25rem; }
.with-figure .figure { width: 180px; }

.figure {
  display: block;
  border-radius: var(--radius);
  background: #0b0719;
}

.forms { width: 100%; stroke-width: 6; }
.forms .unlit { stroke: #1d153a; }
.forms .lit { stroke: var(--gold); }

.help dl.shortcuts {
  display: grid;
  grid-template-columns: repeat(auto-fit, minmax(min(15.625rem, 100%), 1fr));
  column-gap: 28px;
  margin-top: 10px;
}

.help kbd { color: var(--cream); }

@media (width < 20em) {
  dialog.panel, dialog.confirm { padding: 12px; }
  .help dl.shortcuts > div { flex-wrap: wrap; }
}

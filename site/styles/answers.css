/* The answers that have been found, and the panel that greets a new one. */

.answers {
  display: flex;
  align-items: center;
  justify-content: safe center;
  gap: 10px;
  height: 30px;
  margin-top: 4px;
  overflow-x: auto;
  font-size: 0.85rem;
  white-space: nowrap;
  scrollbar-width: none;
}

.answers p { margin: 0; color: var(--lilac); }

.answers ul {
  display: flex;
  gap: 6px;
  margin: 0;
  padding: 0;
  list-style: none;
}

.answers li {
  margin: 0;
  padding: 1px 12px;
  border: 1px dashed #8f7fc7;
  border-radius: 99px;
  color: var(--lilac);
  font-weight: 700;
}

.answers .found {
  border: 1px solid var(--gold);
  background: #ffc24722;
  color: var(--gold);
}

.over-tray {
  position: absolute;
  inset: auto 0 0;
  display: grid;
  place-items: center;
}

.won .cell { opacity: 0; }

.applause {
  display: grid;
  justify-items: center;
  gap: 10px;
  text-align: center;
  animation: rise 0.5s 0.25s backwards;
}

.applause p { margin: 0; }

.applause > div {
  display: flex;
  flex-wrap: wrap;
  justify-content: center;
  gap: 8px;
}

.applause :is(button, .button) {
  min-height: 44px;
  padding-inline: 20px;
  font-size: 1rem;
}

@keyframes rise {
  from { opacity: 0; translate: 0 14px; }
}

@media (prefers-reduced-motion: reduce) {
  .applause { animation: none; }
}

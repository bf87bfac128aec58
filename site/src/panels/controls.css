.controls { z-index: 1; display: grid; gap: 0.6rem; padding: 0 1rem 1rem }
.advice { font: italic 1.15rem / 1.3 var(--font-heading); text-align: center }

.keys {
  display: grid;
  grid-template-columns: 1fr 1fr 2fr 1fr 1fr 1fr;
  gap: 0.4rem;
  width: min(100%, 42rem);
  margin-inline: auto;
}

button {
  flex-direction: column;
  gap: 0;
  height: 3.25rem;
  padding: 0;
  border: 1px solid var(--line);
  border-bottom-width: 3px;
  background: var(--panel);
  color: var(--mist);
  font-size: 0.8rem;
  touch-action: none;
}

kbd, .time { padding: 0; border: 0; background: none; box-shadow: none; color: var(--moon); font: 600 0.95rem var(--font-sans) }
.main-key { border-color: var(--spirit) }
button[aria-pressed="true"], button:active { border-bottom-width: 1px; background: #1f5a56; color: var(--moon) }
.record { border-color: #a8495a }
button.recording { border-color: #ff8095; background: #6e1f30; color: var(--moon) }
.time { font-variant-numeric: tabular-nums }

/* The advice has room for two lines, so that the keys don't move under a finger when it changes. */
@media (width < 40rem) {
  .advice { min-height: 2.6em; align-content: end; font-size: 1rem }
  .keys { grid-template-columns: 1fr 1fr 1.6fr 1fr 1fr 1fr; gap: 0.3rem }
  button { font-size: 0.72rem }
}

@media (width >= 34rem) and (height < 30rem) {
  .controls { gap: 0.3rem; padding: 0 0 0.5rem 0.75rem }
  .advice { min-height: 2.6em; align-content: end; font-size: 0.85rem; text-align: start }
  .keys { grid-template-columns: repeat(12, 1fr); gap: 0.3rem }
  button { height: 2.75rem; font-size: 0.72rem; line-height: 1.2 }
  button { grid-column: span 3 }
  button:nth-child(-n + 2) { grid-column: span 4 }
  .main-key { grid-column: span 6 }
  .record { grid-area: 1 / 9 / auto / -1 }
}

.pads { display: grid; grid-template-columns: repeat(4, minmax(0, 1fr)); gap: 0.4rem; outline: none }
h2, .warning { grid-column: 1 / -1 }
div { position: relative }

.pad { width: 100%; height: 3rem; padding: 1rem 0 0; font-size: 0.82rem }
.pad small { position: absolute; top: 0.25rem; left: 0.45rem; color: var(--mist); font-size: 0.7rem }
.pad.vacant { border-style: dashed; color: var(--mist); font-weight: 400 }
.pad.vacant:not(:hover) { background: none }

.clear {
  position: absolute;
  inset: 0 0 auto auto;
  width: 1.5rem;
  height: 1.5rem;
  min-height: 0;
  padding: 0;
  border: 0;
  background: none;
  color: var(--mist);
}

.clear:hover { background: none; color: var(--lamp) }
.clear:disabled { color: var(--line); opacity: 1; cursor: default }

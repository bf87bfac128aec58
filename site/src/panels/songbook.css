.songbook { display: grid; grid-template-columns: 1fr 3.75rem 3.75rem; align-items: center; gap: 0.4rem }
h2 { grid-column: 1 / -1 }

.rehearsal p { color: var(--lamp) }
ol { display: flex; gap: 0.3rem; margin: 0.5rem 0 0; padding: 0; list-style: none }
li { width: 2.6rem; margin: 0; padding-block: 0.2rem; border: 1px solid var(--line); border-radius: 1rem; background: var(--panel); color: var(--mist); text-align: center }
li:first-child { border-color: var(--lamp); background: var(--lamp); color: var(--night); font-weight: 600 }

@media (width >= 34rem) and (height < 30rem) {
  .rehearsal { font-size: 0.8rem; line-height: 1.25 }
  .rehearsal p { margin: 0 }
  ol { gap: 0.15rem; margin-top: 0.2rem }
}

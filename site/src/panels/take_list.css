.takes { display: grid; grid-template-columns: minmax(0, 1fr); gap: 0.4rem; outline: none }
.hint, li .warning { font-size: 0.85rem }
.hint { color: var(--mist) }

ol { margin: 0; padding: 0; list-style: none }
li { display: grid; grid-template-columns: minmax(0, 1fr); gap: 0.25rem; margin: 0 }
li + li { margin-top: 0.5rem; padding-top: 0.4rem; border-top: 1px solid var(--line) }

/* Beside the stage, a long list scrolls by itself, and leaves the saws and the pads in view. The
   padding is room for a button's focus ring. */
@media (width >= 60rem) {
  .takes { display: flex; flex-direction: column; max-height: max(15rem, 100dvh - 35rem) }
  ol { margin: -0.25rem; padding: 0.25rem; overflow-y: auto; scrollbar-width: thin }
}

/* A name and its field take the same room, so that leaving the field moves nothing under a click. */
.title { display: flex; align-items: center; gap: 0.4rem; height: 1.9rem }
input { height: 100%; min-height: 0; padding-block: 0 }
.take-name, input { flex: 1; min-width: 0; overflow: hidden; text-overflow: ellipsis; white-space: nowrap }
.making { color: var(--lamp); font-size: 0.8rem }
.take-length, .position { color: var(--mist); font-variant-numeric: tabular-nums }

.actions { display: flex; gap: 0.4rem }
.actions :global(button:not(.icon)) { flex: 1; padding-inline: 0 }

/* A long name is cut short, so that it can't push the saw or the keys aside. */
.playback { display: grid; grid-template-columns: minmax(0, 1fr) auto; align-items: center; gap: 0.25rem 0.6rem; max-width: 20rem }
.playback p { grid-column: 1 / -1; margin: 0; overflow: hidden; color: var(--lamp); text-overflow: ellipsis; white-space: nowrap }
progress { width: 100% }

@media (width >= 34rem) and (height < 30rem) {
  .playback { font-size: 0.8rem; line-height: 1.25 }
}

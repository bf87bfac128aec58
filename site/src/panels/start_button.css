button.running { border-color: var(--lamp); color: var(--lamp) }

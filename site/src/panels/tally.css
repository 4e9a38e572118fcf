.aboard { color: var(--wheat) }
.spilled { color: var(--bad) }
.ashore { color: #9fb8cc }

.bar { display: flex; height: 0.5rem; border-radius: 1rem; overflow: hidden }
.bar div { background: currentColor }
.bar .ashore { opacity: 0.35 }

.tally { display: grid; grid-template-columns: repeat(3, 1fr); gap: 0; margin: 0.5rem 0 0 }
.tally div { display: block }
dt { color: var(--faint); font-size: 0.8rem }
dd { margin: 0; font-size: 1.35rem; font-weight: 700; line-height: 1.2; font-variant-numeric: tabular-nums }

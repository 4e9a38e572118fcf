.holds { display: grid; grid-template-columns: repeat(auto-fit, minmax(9rem, 1fr)); gap: 0.6rem }
.hold { display: grid; grid-template-columns: 1fr auto; gap: 0.2rem 0.4rem; padding: 0.5rem 0.4rem 0.5rem 1rem }
.aimed { box-shadow: inset 0 0 0 1.5px #f2bd4599 }
.name { display: flex; justify-content: space-between }
.stowed { color: var(--wheat); font-variant-numeric: tabular-nums }
.gauge { height: 0.35rem; overflow: hidden; border-radius: 1rem; background: var(--well) }
.gauge div { height: 100%; background: var(--wheat) }
.room { color: var(--faint); white-space: nowrap }
button { grid-area: 1 / 2 / 4; align-self: center }

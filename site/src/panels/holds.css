.holds { display: grid; grid-template-columns: repeat(auto-fit, minmax(9rem, 1fr)); gap: 0.4rem }
.hold { display: grid; grid-template-columns: 1fr auto; gap: 0.2rem 0.4rem; padding: 0.5rem 0.4rem 0.5rem 1rem }
.aimed { box-shadow: inset 0 0 0 1.5px #f2bd4599 }
.name { display: flex; justify-content: space-between }
.stowed { color: var(--wheat); font-variant-numeric: tabular-nums }
.gauge { height: 0.35rem; overflow: hidden; border-radius: 1rem; background: var(--well) }
.gauge div { height: 100%; background: var(--wheat) }
.room { color: var(--faint); white-space: nowrap }
.shovel { grid-area: 1 / 2 / 4; align-self: center }

.gang { display: flex; gap: 0.6rem; align-items: center; margin: -0.2rem 0 0.3rem; padding-inline: 1rem; color: var(--faint); line-height: 1.2 }
.hours { color: var(--wheat) }
.pips { display: flex; gap: 0.2rem }
.pips span { width: 0.9rem; height: 0.45rem; border-radius: 1rem; background: var(--wheat) }
.pips .spent { background: var(--secondary) }

.work { grid-column: 1 / -1; display: grid; grid-template-columns: 4fr 5fr; gap: 0.3rem; margin-inline-start: -0.6rem }
.work button { flex-direction: column; gap: 0; min-width: 0; height: 2.2rem; padding: 0; font-size: 0.82rem; line-height: 1.2; white-space: nowrap }
.price { color: var(--wheat) }
.why { color: inherit; font-size: 0.72rem; font-weight: 400 }

/* The look would fade the whole button, and its reason has to stay readable. */
.work [aria-disabled="true"] { border-color: transparent; background: var(--well); color: var(--faint); opacity: 1 }
.work [aria-disabled="true"] .offer { opacity: 0.6 }

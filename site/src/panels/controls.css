.controls { display: grid; grid-template-columns: 1fr 1fr 1fr 11rem; gap: 0.4rem 1.5rem; align-items: center }
.dial { grid-template-columns: 1fr auto; align-items: baseline; gap: 0.2rem 0.4rem }
.dial span { grid-area: 1 / 1; color: var(--faint) }
.dial input { grid-column: 1 / -1; width: 100%; min-width: 0 }
.dial input[aria-disabled="true"] { opacity: 0.5; cursor: not-allowed }
.reading { grid-area: 1 / -2; color: var(--wheat); font-size: 1.15rem; font-variant-numeric: tabular-nums; white-space: nowrap }
.trigger { display: grid; gap: 0.2rem; text-align: center }
.trigger button { min-height: 2.6rem; font-size: 1.05rem; font-weight: 700 }

/* It has room for two lines, so that the holds' buttons don't jump when one is strapped. */
.target { align-content: center; min-height: 2em; color: var(--faint); line-height: 1 }

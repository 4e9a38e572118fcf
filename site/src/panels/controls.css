.controls { display: grid; grid-template-columns: 1fr 1fr 1fr 11rem; gap: 0.4rem 1.5rem; align-items: center }
.dial { grid-template-columns: 1fr auto; align-items: baseline; gap: 0.2rem 0.4rem }
.dial span { grid-area: 1 / 1; color: var(--faint) }
.dial input { grid-column: 1 / -1; width: 100%; min-width: 0 }
.dial input[aria-disabled="true"] { opacity: 0.5; cursor: not-allowed }
.reading { grid-area: 1 / -2; color: var(--wheat); font-size: 1.15rem; font-variant-numeric: tabular-nums; white-space: nowrap }
.trigger { display: grid; gap: 0.2rem; text-align: center }
.trigger button { min-height: 2.6rem; font-size: 1.05rem; font-weight: 700 }

/* It has room for two lines, so that the holds' buttons don't jump when one is strapped. */
.target { align-content: center; min-height: 2em; color: var(--faint); line-height: 1 }

@media (width < 40rem) and (not ((height < 30rem) and (aspect-ratio > 4/3))) {
  .controls { grid-template-columns: 1fr }
  .dial { grid-template-columns: 4rem 1fr 3rem; align-items: center }
  .dial input { grid-area: 1 / 2 }
  .reading { text-align: end }
}

/* A window that's small both ways has no room for the sliders between the picture and Pour. */
@media (width < 40rem) and (height < 40rem) and (7/10 < aspect-ratio <= 4/3) {
  .trigger { order: -1 }
}

@media (height < 30rem) and (aspect-ratio > 4/3) {
  .controls { grid-area: 1 / 2; grid-template-columns: minmax(0, 1fr); gap: 0.2rem; padding: 0.5rem 0.75rem 0.2rem }
  .dial { row-gap: 0; line-height: 1.1 }
}

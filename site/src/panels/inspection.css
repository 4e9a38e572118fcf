.instruments { display: grid; grid-template-columns: 8.2rem 1fr; gap: 1rem; align-items: center }
.face { fill: var(--well) }
.allowed { fill: var(--good); opacity: 0.3 }
.notch { stroke: var(--faint) }
.needle, .hub { fill: var(--wheat) }

.survey { display: grid; grid-template-columns: 1fr; gap: 0.15rem; margin: 0 }
.survey div { display: block }
dt { color: var(--faint); font-size: 0.8rem }
dd { margin: 0; font-size: 1.1rem; font-weight: 700; line-height: 1.2; font-variant-numeric: tabular-nums }
.sound dd { color: var(--good) }
.fault dd { color: var(--bad) }
.fault dd::after { content: " ✕" }

.departure { display: grid; grid-template-columns: 5fr 4fr; gap: 0.4rem; margin-top: 0.55rem }
button { min-width: 0; min-height: 2.4rem; padding: 0 0.35rem; font-weight: 700; line-height: 1.1; white-space: normal }
.total-price { color: var(--wheat); white-space: nowrap }
.casting-off { background: var(--well); color: var(--wheat); opacity: 1 }

.refusal {
  position: absolute;
  inset: 0.75rem 0.75rem auto;
  width: fit-content;
  margin: 0 auto;
  padding: 0.5rem 1rem;
  border: 3px double #b0402e;
  border-radius: 0.4rem;
  background: #fffaf0;
  color: #8d2a1a;
  pointer-events: none;
}

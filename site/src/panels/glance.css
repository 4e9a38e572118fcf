.glance { display: none; grid-template-columns: repeat(3, 1fr); gap: 0; margin: 0; padding-block: 0.4rem }
.glance div { display: block }
.aboard { color: var(--wheat) }
.spilled { color: var(--bad) }
dt { color: var(--faint); font-size: 0.8rem; line-height: 1.2 }
dd { margin: 0; font-size: 1.15rem; font-weight: 700; line-height: 1.2; font-variant-numeric: tabular-nums }

@media (width < 40rem) {
  .glance { display: grid }
}

@media (height < 30rem) and (aspect-ratio > 4/3) {
  .glance { display: grid; grid-area: 2 / 2; align-self: start; padding-inline: 0.75rem }
}

/* small_windows.css shows it where the picture is small. */
.glance { display: none; grid-template-columns: repeat(3, 1fr); gap: 0; margin: 0; padding-block: 0.4rem }
.glance div { display: block }
.aboard { color: var(--wheat) }
.spilled { color: var(--bad) }
dt { color: var(--faint); font-size: 0.8rem; line-height: 1.2 }
dd { margin: 0; font-size: 1.15rem; font-weight: 700; line-height: 1.2; font-variant-numeric: tabular-nums }

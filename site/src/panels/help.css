.help { width: 36rem }
ol { display: grid; gap: 0.5rem; padding-inline-start: 1.2rem }
b { color: var(--wheat) }
h2 { outline: none }

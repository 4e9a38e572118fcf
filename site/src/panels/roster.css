.roster { width: 52rem }
.ships { display: grid; grid-template-columns: repeat(auto-fit, minmax(max(8.5rem, 22%), 1fr)); gap: 0.75rem }

.ships button {
  display: grid;
  grid-template-columns: 1fr auto;
  gap: 0;
  align-items: center;
  overflow: hidden;
  padding: 0;
  border-radius: 0.6rem;
  background: var(--well);
  text-align: start;
}

.ships button:hover, .ships [aria-current="true"] { box-shadow: 0 0 0 2px var(--wheat) }
.portrait { grid-column: 1 / -1; width: 100%; height: auto; background: linear-gradient(var(--zenith), var(--horizon) 75%) }
.sea { fill: var(--sea) }
b { padding: 0.45rem 0 0.45rem 0.6rem; font-family: var(--font-heading) }
.stars { padding-inline-end: 0.6rem; color: var(--wheat) }

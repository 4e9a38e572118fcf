/* The page is no wider than lets the picture and the controls fit in the window together. */
main {
  display: grid;
  grid-template-columns: minmax(0, 1fr) 20rem;
  gap: 0.6rem;
  max-width: max(var(--least-width, 58rem), (100dvh - 18.5rem) * 1.77 + 22.6rem);
  margin-inline: auto;
  padding: 0.6rem 1rem 2rem;
  background: none;
  outline: none;
}

/* Five holds need this much to stay in one row. */
.five-holds { --least-width: 69.5rem }

header { grid-column: 1 / -1; display: flex; flex-wrap: wrap; align-items: center; gap: 0.25rem }
h1 { margin: 0 auto 0 0; color: #fbeecb; font-size: 1.55rem }
.total { color: var(--wheat) }
.dock, aside { display: grid; grid-template-columns: minmax(0, 1fr); gap: 0.6rem }
.dock { align-content: start }

/* It stretches no further than the window, so that the holds don't push its button off the end. */
aside { grid-template-rows: 1fr auto auto; align-self: start; min-height: min(100%, 100dvh - 3.8rem) }

/* The picture is 1.77 times as wide as it's high, and leaves the height that's spared for Pour. */
.dock { --spared: 7.5rem; --widest-picture: calc((100dvh - var(--spared)) * 1.77) }

.stage {
  container-type: inline-size;
  position: relative;
  display: grid;
  place-self: start center;
  width: min(100%, var(--widest-picture));
  overflow: hidden;
  border-radius: 0.75rem;
}

@media (width < 58rem) {
  main { grid-template-columns: minmax(0, 1fr); padding-inline: 0.5rem }
  aside { grid-template-columns: repeat(auto-fit, minmax(16rem, 1fr)); grid-template-rows: none; min-height: 0 }
}

@media (width < 40rem) {
  header { justify-content: space-between }
  h1 { width: 100%; text-align: center }
  .dock { --spared: 11.25rem }
}

/* A low window has the controls beside the picture. The panels' styles ask the same question. */
@media (height < 30rem) and (aspect-ratio > 4/3) {
  main { grid-template-columns: minmax(0, 1fr); gap: 0.4rem; max-width: 62rem; padding: 0.3rem 0.5rem 2rem }
  header { flex-wrap: nowrap }
  h1 { width: auto; font-size: 1.1rem; line-height: 1; text-align: start }
  aside { grid-template-columns: repeat(auto-fit, minmax(16rem, 1fr)); grid-template-rows: none; min-height: 0 }
  .stage { grid-row: span 2 }

  .dock {
    --spared: 6.25rem;
    grid-template-columns: min(var(--widest-picture), 100% - min(13.5rem, 42%)) minmax(0, 1fr);
    grid-template-rows: auto 1fr;
    gap: 0.4rem;
  }
}

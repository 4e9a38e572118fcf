/* This is the full-size layout. small_windows.css has what changes in a smaller window. */
main {
  /* The picture's width over its height, as in scene/paths.stet. */
  --picture-shape: 1.77;

  /* The header is above the picture, and the controls and the holds are below it. */
  --height-around-picture: 18.5rem;

  /* That's the side panels' 20rem, the gap of 0.6rem, and 1rem of padding on each side. */
  --width-around-picture: 22.6rem;

  /* The page is no wider than lets all of those fit in the window with the picture. */
  --fitting-width: calc((100dvh - var(--height-around-picture)) * var(--picture-shape) + var(--width-around-picture));

  display: grid;
  grid-template-columns: minmax(0, 1fr) 20rem;
  gap: 0.6rem;
  max-width: max(var(--least-width, 58rem), var(--fitting-width));
  margin-inline: auto;
  padding: 0.6rem 1rem 2rem;
  background: none;
  outline: none;
}

/* Five holds need this much to stay in one row. */
.five-holds { --least-width: 69.5rem }

header { grid-column: 1 / -1; display: flex; flex-wrap: wrap; align-items: center; gap: 0.25rem }
h1 { margin: 0 auto 0 0; color: #fbeecb; font-size: 1.55rem }
.total { color: var(--wheat) }
.dock, aside { display: grid; grid-template-columns: minmax(0, 1fr); gap: 0.6rem }
.dock { align-content: start }

/* It stretches no further than the window, so that the holds don't push its button off the end. */
aside { grid-template-rows: 1fr auto auto; align-self: start; min-height: min(100%, 100dvh - 3.8rem) }

/* However low the window, the picture spares the height of whatever has to show along with it. */
.dock {
  /* Here that's the row of controls, which has Pour. */
  --spared-height: 7.5rem;
  --widest-picture: calc((100dvh - var(--spared-height)) * var(--picture-shape));
}

.stage {
  container-type: inline-size;
  position: relative;
  display: grid;
  place-self: start center;
  width: min(100%, var(--widest-picture));
  overflow: hidden;
  border-radius: 0.75rem;
}

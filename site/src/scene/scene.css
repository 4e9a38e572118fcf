.scene { grid-area: 1 / 1; display: block; width: 100%; user-select: none }
.husks { stroke-width: 1.8; stroke-linecap: round }
.aimable { cursor: crosshair; touch-action: none }
.spray { opacity: 0.75 }

.at-sea .shore { translate: -320px 0; transition: translate 1.4s ease-in }
.at-sea .far-shore { translate: -60px 0; opacity: 0; transition: 1.4s ease-in }

.forces-switch {
  position: absolute;
  inset: 0.5rem 0.5rem auto auto;
  padding: 0.2rem 0.7rem 0.2rem 0.35rem;
  border-radius: 1rem;
  background: #0d1720a0;
  font-size: 0.8rem;
}

/* small_windows.css lays this over the ship and the sea, where a swipe has to scroll. */
.swipe-strip { display: none }

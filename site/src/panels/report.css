/* It shares the picture's cell, so that the stage grows for it rather than cutting it off. */
.report {
  grid-area: 1 / 1;
  place-self: start;
  width: 16.5rem;
  max-width: calc(100cqi - 0.8rem);
  margin: 1rem;
  padding: 1rem;
  border-radius: 0.5rem;
  background: #fffaf0;
  color: #22303b;
  box-shadow: 0 0.5rem 2rem #0006;
}

h2 { margin: 0; font-size: 1.5rem }
p { margin: 0.3rem 0 0.5rem }
ul { margin: 0 0 0.7rem; padding: 0 }
li { display: flex; gap: 0.5rem; align-items: center; margin: 0 }
.star { color: #8b8577; font-size: 1.6rem; line-height: 1.15 }
.earned { font-weight: 600 }
.earned .star { color: #d9920a }
.shares { display: flex; gap: 0.3rem; align-items: end; margin: -0.4rem 0 0.6rem; line-height: 1.2; white-space: nowrap }
.shares small, .shares dt { color: #5b6670; font-size: 0.7rem }
.shares dl { flex: 1; display: flex; gap: 0; margin: 0; text-align: center }
.shares dl div { flex: 1; display: block }
.shares dd { margin: 0; font-weight: 600 }
.row { --gap: 0.5rem }

@media (prefers-reduced-motion: no-preference) {
  .earned .star { animation: pop 0.4s 0.2s backwards }
  .earned:nth-child(2) .star { animation-delay: 0.45s }
  .earned:nth-child(3) .star { animation-delay: 0.7s }
}

@keyframes pop { from { scale: 0 } 60% { scale: 1.5 } }

@container (width < 42rem) {
  .report { margin: 0.4rem; padding-block: 0.7rem }
}

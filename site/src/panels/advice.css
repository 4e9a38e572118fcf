.advice {
  position: absolute;
  inset: auto 0.5rem 0.4rem;
  width: fit-content;
  margin: 0 auto;
  padding: 0.2rem 1rem;
  border-radius: 1rem;
  background: #0d1720c8;
  color: #fbeecb;
  font-size: 0.95rem;
  text-align: center;
  pointer-events: none;
}

.silent { opacity: 0 }
.advice.warning { background: #8d2a1a; color: #fffaf0 }

/* In a small picture the warning shrinks, since a second line would hide the grain that it's about. */
@media (width >= 40rem) {
  .warning { font-size: min(0.95rem, 2.25cqi) }
}

/* Below a small picture it hides nothing, and keeps its room so that the controls don't jump. */
@media (width < 40rem), (height < 30rem) and (aspect-ratio > 4/3) {
  .advice {
    position: static;
    align-content: center;
    width: auto;
    min-height: 3rem;
    margin: 0;
    border-radius: 0;
    background: var(--panel);
    font-size: 0.85rem;
    opacity: 1;
  }
}

@media (height < 30rem) and (aspect-ratio > 4/3) {
  .advice { min-height: 2.4rem; padding-inline: 0.5rem; line-height: 1.15 }
}

.advice {
  position: absolute;
  inset: auto 0.5rem 0.4rem;
  width: fit-content;
  margin: 0 auto;
  padding: 0.2rem 1rem;
  border-radius: 1rem;
  background: #0d1720c8;
  color: #fbeecb;
  font-size: 0.95rem;
  text-align: center;
  pointer-events: none;
}

.silent { opacity: 0 }
.advice.warning { background: #8d2a1a; color: #fffaf0 }

/* In a small picture the warning shrinks, since a second line would hide the grain that it's about. */
@media (width >= 40rem) {
  .warning { font-size: min(0.95rem, 2.25cqi) }
}

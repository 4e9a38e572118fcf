p { margin: 0 0 0.6rem; color: #cfdbe5; line-height: 1.4 }
ul { display: grid; gap: 0.35rem; margin: 0; padding: 0 }
.goal { display: grid; grid-template-columns: auto 1fr; column-gap: 0.5rem; align-items: center; margin: 0; color: var(--faint); line-height: 1.3 }
.goal.met { color: var(--good) }
.terms { color: var(--foreground); font-weight: 600 }
.standing { grid-column: 2; color: inherit }

@media (height >= 47rem) {
  section { font-size: 1rem }
  ul { gap: 0.8rem; margin-top: 1rem }
}

/*
 * How the page is rearranged in a small window. app.css has the full-size layout.
 *
 * A low window is under 30rem high and more than a third wider than it's high, like a phone held
 * sideways. No other sheet asks for one. To move its edge, change the three queries here that have
 * 30rem, and `is_low` in screens.tests, by which a test checks that they agree.
 *
 * This sheet is loaded before the views' own, so each selector names `main` to outrank them.
 */

/* A narrow window has the side panels below the dock, with the harbor master first. */
@media (width < 58rem) {
  body main { grid-template-columns: minmax(0, 1fr); padding-inline: 0.5rem }
  main > aside { grid-template-columns: repeat(auto-fit, minmax(16rem, 1fr)); grid-template-rows: none; min-height: 0 }
  main .inspection { order: -1 }
}

/* A phone's width puts the title on a line of its own. */
@media (width < 40rem) {
  main > header { justify-content: space-between }
  main h1 { width: 100%; text-align: center }

  /* Below the picture come the advice, the glance, and the controls as far as Pour. */
  main .dock { --spared-height: 11.25rem }
}

/* On a phone or in a low window, the picture is small. */
@media (width < 40rem), (height < 30rem) and (aspect-ratio > 4/3) {
  main .glance { display: grid }

  /* The advice is below it, to hide nothing, and keeps its room so that the controls don't jump. */
  main .advice {
    position: static;
    align-content: center;
    width: auto;
    min-height: 3rem;
    margin: 0;
    border-radius: 0;
    background: var(--panel);
    font-size: 0.85rem;
    opacity: 1;
  }

  /* Its labels are larger, and one line of the load mark's wouldn't fit beside the widest ship. */
  main .wind { font-size: 34px; translate: 170px 22px }
  main .one-line { display: none }
  main .load-mark .two-lines { display: inline; stroke-width: 7; font-size: 36px }
}

/* On a phone that isn't low, each dial is one line, and the result is below the picture. */
@media (width < 40rem) and (not ((height < 30rem) and (aspect-ratio > 4/3))) {
  main .controls { grid-template-columns: 1fr }
  main .dial { grid-template-columns: 4rem 1fr 3rem; align-items: center }
  main .dial input { grid-area: 1 / 2 }
  main .reading { text-align: end }
  main .report { grid-row: 2; place-self: stretch; width: auto; max-width: none; margin: 0; padding: 1rem; border-radius: 0 }
}

/* A window that's small both ways has no room for the sliders between the picture and Pour. */
@media (width < 40rem) and (height < 40rem) and (7/10 < aspect-ratio <= 4/3) {
  main .trigger { order: -1 }
}

/* With so little height, whatever the width, the messages are tighter. */
@media (height < 30rem) {
  main .refusal { inset: 0.4rem 0.4rem auto; padding: 0.3rem 0.6rem }
  main .report { padding: 0.5rem 0.75rem; font-size: 0.8rem; line-height: 1.25 }
  main .report h2 { font-size: 1.15rem }
  main .report .star { font-size: 1.1rem }

  /* A low window has the controls and the glance beside the picture, and the rest below. */
  @media (aspect-ratio > 4/3) {
    body main { grid-template-columns: minmax(0, 1fr); gap: 0.4rem; max-width: 62rem; padding: 0.3rem 0.5rem 2rem }
    main > header { flex-wrap: nowrap }
    main h1 { width: auto; font-size: 1.1rem; line-height: 1; text-align: start }

    main .dock {
      /* The header is above the picture, and the advice is below it. */
      --spared-height: 6.25rem;
      --least-controls-width: min(13.5rem, 42%);
      grid-template-columns: min(var(--widest-picture), 100% - var(--least-controls-width)) minmax(0, 1fr);
      grid-template-rows: auto 1fr;
      gap: 0.4rem;
    }

    main .stage { grid-row: span 2 }
    main .advice { min-height: 2.4rem; padding-inline: 0.5rem; line-height: 1.15 }
    main .controls { grid-area: 1 / 2; grid-template-columns: minmax(0, 1fr); gap: 0.2rem; padding: 0.5rem 0.75rem 0.2rem }
    main .dial { row-gap: 0; line-height: 1.1 }
    main .glance { grid-area: 2 / 2; align-self: start; padding-inline: 0.75rem }
    main .stowage { grid-column: 1 / -1; margin-top: 0.2rem }
    main > aside { grid-template-columns: repeat(auto-fit, minmax(16rem, 1fr)); grid-template-rows: none; min-height: 0 }
    main .inspection { order: -1 }

    /* A thumb starts its swipe on the ship or the sea, so those scroll and don't aim. */
    @media (pointer: coarse) {
      main .swipe-strip { display: block; grid-area: 1 / 1; align-self: end; height: 38% }
    }
  }
}

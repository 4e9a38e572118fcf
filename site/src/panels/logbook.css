.logbook { width: 45rem }

/* In a narrower window the columns share what there is, and work's title runs on over its empty cells. */
@media (width < 48rem) {
  .logbook { max-width: calc(100vw - 0.5rem); padding-inline: 1rem }
  .logbook :global(table) { width: 100%; min-width: 0 }
  .logbook :global(:is(th, td)) { width: auto; padding-inline: 0; font-size: min(0.875rem, 3.4vw) }
  .logbook :global(th:first-child) { width: 15%; white-space: normal }
  .logbook :global(td:first-child) { overflow: visible; white-space: nowrap }
  .logbook :global(th:is(:nth-child(4), :nth-child(5))) { width: 18% }
  .logbook :global(th:nth-child(6)) { width: 10% }
  .logbook :global(th:last-child) { width: 15% }
}

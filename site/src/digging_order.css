.order { display: grid; grid-template-columns: minmax(0, 1fr); gap: 1.5rem 2.5rem; align-items: start }

dl { display: grid; gap: 0; margin: 0 }
dl > div { display: grid; grid-template-columns: 5rem minmax(0, 1fr); gap: 0.5rem; padding-block: 0.5rem; border-top: 1px solid var(--border) }
dt { margin: 0; color: var(--muted-foreground); font-weight: 400 }
dd { margin: 0; font-weight: 600; overflow-wrap: anywhere }

@media screen and (min-width: 56rem) {
  .order { grid-template-columns: repeat(2, minmax(0, 1fr)) }
}

/* The deepest grave, with every text at its longest, has to fit on one sheet. */
@media print {
  main { padding-block: 0.5rem 0 }
  h1 { font-size: 1.4rem }
  hgroup p { font-size: 0.8125rem }
  .order { gap: 0.75rem; margin-top: 0.5rem }
  .sketch { zoom: 0.7 }
  dt, dd { font-size: 0.8125rem; line-height: 1.25 }
  dl > div { padding-block: 0.2rem }
}

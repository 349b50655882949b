aside {
  grid-area: panel;
  display: flex;
  flex-direction: column;
  gap: 1rem;
  padding: 1.25rem;
  overflow-y: auto;
  border-left: 1px solid var(--rule);
}

header { display: flex; align-items: start; justify-content: space-between }
h1 { margin: 0; color: var(--gold); font-size: 1.7rem; line-height: 1.05; text-shadow: 2px 2px #8f1f3a }
h1 small { display: block; color: var(--cream); font-size: 1rem; font-style: italic; text-shadow: none }

.playbill { display: grid; gap: 0.6rem }
.playbill p { margin: 0 0 0.3rem; color: var(--faded) }
.playbill .primary { min-height: 3rem; font-size: 1.1rem }

dl { display: grid; grid-template-columns: repeat(4, 1fr); align-items: start; gap: 0.6rem 0; margin: 0 }
dt { color: var(--faded); font-size: 0.8rem; white-space: nowrap }
dd { margin: 0; font-size: 1.25rem; font-weight: 700; font-variant-numeric: tabular-nums; line-height: 1.2 }
.applause { grid-column: span 3 }
.applause dd, .rate dd { font-size: 2.25rem }
.rate dd { color: var(--gold) }
.alarming dd { color: var(--alarm) }

@media (orientation: portrait), (max-height: 30rem) {
  aside { gap: 0.5rem; padding-block: 0.5rem }
  header { align-items: center }
  h1 { font-size: 1.25rem }
  h1 small { display: inline }
  .applause dd, .rate dd, dd { font-size: 1.1rem }
}

/* On a phone that's on its side, the figures have to fit above the list of balls. */
@media (orientation: landscape) and (max-height: 22rem) {
  aside { gap: 0.1rem; padding-block: 0.1rem }
  dl { gap: 0.2rem 0 }
  dt { line-height: 1.2 }
}

@media (orientation: portrait) {
  aside { display: contents }
  header { grid-area: title; padding: 0.3rem 0.3rem 0.3rem 0.75rem }
  .playbill, dl { grid-area: figures; padding: 0 0.75rem 0.6rem }
  dl { display: flex; justify-content: space-between }
}

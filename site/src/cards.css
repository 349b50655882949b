section {
  position: absolute;
  top: 9cqh;
  left: 50%;
  translate: -50%;
  width: min(30rem, 94cqw);
  max-height: 88cqh;
  padding: 1.25rem 1rem;
  overflow-y: auto;
  border: 4px double var(--gold);
  border-radius: 1rem;
  background: #140b24ee;
  box-shadow: 0 1rem 3rem #0008;
  text-align: center;
}

h2 { margin: 0.2rem 0; color: var(--gold); font: 700 2.6rem var(--font-heading); text-shadow: 2px 2px #8f1f3a }
p { margin: 0.15rem 0; color: var(--faded) }
.tally { color: var(--cream); font-size: 1.1rem }
.record { color: var(--gold) }
.row { justify-content: center; margin-top: 1rem }

/* On a phone that's on its side, this saves most of the scrolling. */
@container (max-height: 24rem) {
  section { top: 4cqh; max-height: 94cqh; padding: 0.5rem }
  h2 { margin: 0; font-size: 1.5rem }
  p, .tally { margin: 0; font-size: 0.85rem }
  .row { gap: 0.25rem; margin-top: 0.5rem }
}

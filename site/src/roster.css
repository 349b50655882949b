/* Its height is fixed, so that a new ball moves neither the stage nor the other buttons. */
.roster {
  grid-area: roster;
  display: flex;
  flex-direction: column;
  height: 10.5rem;
  padding: 0.5rem 1rem 0;
  border-top: 1px solid var(--rule);
  border-left: 1px solid var(--rule);
}

h2, p { margin: 0 0.25rem; color: var(--faded); font: 0.8rem/1.5 var(--font-sans) }
p { font-style: italic }

ol { display: flex; flex-wrap: wrap; gap: 0.3rem; margin: 0; padding: 0.25rem; overflow: auto; list-style: none }
li { flex: none; margin: 0 }

button {
  position: relative;
  display: flex;
  align-items: center;
  gap: 0.35rem;
  min-height: 2rem;
  padding: 0 0.6rem;
  border-radius: 1.5rem;
  font-size: 0.85rem;
  white-space: nowrap;
  touch-action: manipulation;
}

button::before { content: ""; width: 0.8rem; height: 0.8rem; border: 2px solid var(--tone); border-radius: 50%; background: var(--tone) }
button[aria-disabled="true"] { opacity: 0.55 }
button.marked { box-shadow: 0 0 0 2px var(--gold) }
button.called::before { border-style: dotted; background: none }

.name { display: flex; gap: inherit }

/* The offer goes over the name, so that a call moves nothing in the list. */
button.keeps { box-shadow: 0 0 0 2px var(--tone) }
.offer { position: absolute; left: 1.75rem; translate: 0 -0.45rem; color: var(--tone); font-weight: 700; line-height: 1 }
.keeps .name { translate: 0 0.45rem }
.keeps kbd { background: var(--tone) }

/* The mark can move on every beat, so it covers the dot and takes no room. */
kbd { position: absolute; left: 0.45rem; width: 1.1rem; padding: 0; border: none; background: var(--gold); color: var(--ink); font-weight: 700; text-align: center }

@media (pointer: coarse) {
  button { min-height: 2.5rem }
}

/* With little room, it's one row that scrolls sideways. */
@media (orientation: portrait), (max-height: 36rem) {
  .roster { flex-direction: row; align-items: center; height: 3.25rem; padding: 0 0 0 0.5rem }
  h2 { flex: 0 0 3.5rem; line-height: 1.2 }
  p { line-height: 1.2 }
  ol { flex-wrap: nowrap; scrollbar-width: thin }
}

@media (orientation: portrait) {
  .roster { border-left: none }
}

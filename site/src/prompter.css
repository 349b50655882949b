.prompter {
  grid-area: prompter;
  display: flex;
  align-items: center;
  justify-content: space-between;
  gap: 1rem;
  min-height: 4.5rem;
  padding: 0.5rem 1.25rem;
  border-top: 1px solid var(--rule);
}

p { margin: 0 }
.news { font-size: 1.05rem; font-weight: 700 }
.refused { color: var(--alarm) }
.advice { color: var(--faded) }
button { flex: none }

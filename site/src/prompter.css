/* The stage takes the height that this leaves, so growing would move it under the pointer. */
.prompter {
  grid-area: prompter;
  display: flex;
  align-items: safe center;
  justify-content: space-between;
  gap: 1rem;
  height: 4.5rem;
  padding: 0.5rem 1.25rem;
  overflow-y: auto;
  border-top: 1px solid var(--rule);
}

p { margin: 0 }
.news { font-size: 1.05rem; font-weight: 700 }
.refused { color: var(--alarm) }
.advice { color: var(--faded) }
.corner { flex: none }
.returning { width: 11em }
.returning b { color: var(--tone) }

@media (orientation: portrait), (max-width: 55rem), (max-height: 30rem) {
  .prompter { gap: 0.5rem; padding: 0.5rem 0.75rem; font-size: 0.85rem }
  .news { font-size: 0.95rem }
  p { line-height: 1.3 }
  .returning { width: 9em }
}

@media (orientation: portrait) {
  .prompter { height: auto; min-height: 6.5rem }
}

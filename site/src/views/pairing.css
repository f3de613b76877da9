/* It hangs from the top, so that the choices stay put as the findings grow and shrink. */
.pairing { width: min(58rem, 100vw - 1rem); max-width: none; max-height: 92dvh; margin-top: 4dvh }
form { max-width: none }

.choices {
  display: grid;
  grid-template-columns: minmax(0, 5fr) minmax(0, 3fr) minmax(0, 6fr);
  gap: 1rem;
  align-items: start;
}
fieldset {
  display: grid;
  grid-template-columns: minmax(0, 1fr);
  gap: 0.3rem;
  min-width: 0;
  margin: 0;
  padding: 0;
  border: 0;
}
.choice {
  display: flex;
  gap: 0.6rem;
  align-items: center;
  padding: 0.35rem 0.6rem;
  border: 1px solid var(--border);
  border-radius: var(--radius);
  font-weight: normal;
  cursor: pointer;
}
.choice:has(:checked) { border-color: var(--ring); background: var(--selected) }
.choice input { flex: none }
.choice :global(.return) { flex: 0 0 9rem }
.about { display: grid; flex: 1; overflow-wrap: anywhere }
.note.risky { color: var(--warning) }
.note.bad { color: var(--destructive) }

.findings { display: grid; gap: 0.4rem }
.outcome {
  margin: 0;
  padding: 0.45rem 0.6rem;
  border-radius: var(--radius);
  background: var(--success-soft);
}
.outcome.held { background: var(--destructive-soft) }

@media (width < 52rem) {
  .choices { grid-template-columns: minmax(0, 1fr) }
}

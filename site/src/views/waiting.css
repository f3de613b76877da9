.muted { margin: 0 }
.entry {
  display: grid;
  grid-template-columns: minmax(0, 1fr) 5.75rem;
  gap: 0.5rem;
  align-items: center;
  flex: 1;
  min-width: 0;
  padding: 0.4rem 0.5rem;
  border-radius: var(--radius);
}
.entry:hover { background: var(--selected) }
.outlook { text-align: end; white-space: normal }
.stuck { color: var(--destructive) }
.autofill { width: 100%; margin-top: 0.6rem }

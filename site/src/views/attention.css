p, h3, ul, li { margin: 0 }
.calm { display: flex; gap: 0.5rem; color: var(--success) }
.calm :global(svg) { flex: none; margin-top: 0.15rem }

.trouble {
  display: grid;
  gap: 0.4rem;
  padding-inline-start: 0.75rem;
  border-inline-start: 3px solid var(--destructive);
  overflow-wrap: anywhere;
}
.trouble:not(:has(.reason)) { border-color: var(--warning-mark) }
.trouble + * { margin-top: 1rem }
.trouble header { display: flex; gap: 0.5rem; align-items: center }
h3 { font-size: inherit }

.swap {
  display: flex;
  gap: 0.5rem;
  align-items: center;
  justify-content: space-between;
  padding: 0.45rem 0.6rem;
  border-radius: var(--radius);
  background: var(--selected);
}
.swap ul { display: grid; gap: 0.3rem; padding: 0; list-style: none }
.swap button { flex: none; border: 1px solid var(--ring); background: var(--card) }
.land { justify-self: start; max-width: 100%; white-space: normal }

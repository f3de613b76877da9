.summary { display: flex; flex-wrap: wrap; gap: 0.5rem clamp(0.75rem, 3vw, 2.25rem); margin: 0 }
dt { font-size: 0.75rem; color: var(--muted-foreground) }
dd { margin: 0; font-size: 1.2rem; font-weight: 650; line-height: 1.25 }
dd.danger { color: var(--destructive) }

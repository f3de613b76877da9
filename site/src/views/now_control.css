.present { display: flex; gap: 0.5rem; align-items: center; white-space: nowrap }
.time { font-size: 1.5rem; line-height: 1 }
.present button { border: 1px solid var(--ring); background: var(--card) }

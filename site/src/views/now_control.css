.present { display: flex; gap: 0.5rem; align-items: center; white-space: nowrap }
.time { font-size: 1.5rem; line-height: 1 }

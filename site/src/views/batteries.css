.reading { margin-inline-end: 0.6rem; white-space: nowrap }

/* The battery's name is a link that covers its whole row. */
.enter { position: relative; z-index: 1 }

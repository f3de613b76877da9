.wind {
  display: flex;
  flex: 0 1 24rem;
  gap: 0.5rem;
  align-items: center;
  min-width: 0;
  white-space: nowrap;
}
.wind :global(svg) { flex: none }
input { flex: 1; min-width: 0 }
.speed { min-width: 3.4rem; text-align: end }
select { width: 5.25rem }

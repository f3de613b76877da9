.slots {
  container-type: inline-size;
  --flight-height: 3.6rem;
  --flight-columns: minmax(0, 1fr) 5rem 6.5rem 8.5rem 5.5rem;
  --actions-width: 4.75rem;
}

ol { margin: 0; padding: 0; list-style: none }
.slot {
  display: grid;
  grid-template-columns: 3rem minmax(0, 1fr) var(--actions-width);
  align-items: center;
  min-height: 2.25rem;
  margin: 0;
  border-top: 1px solid var(--border);
}
.berth, .fill, .past, .gone { grid-area: 1 / 2 }
.actions { display: grid; grid-template-columns: minmax(0, 1fr); grid-area: 1 / 3; justify-items: end }
.past { padding-inline: 0.5rem; pointer-events: none }

/* A slot keeps its height during a drag. Otherwise the slots would shift under the pointer. */
.berth {
  display: grid;
  grid-template: minmax(0, 1fr) / minmax(0, 1fr);
  height: var(--flight-height);
  min-height: 0;
  padding-block: 2px;
}
.berth :global(li) { grid-area: 1 / 1; min-height: 0 }
.vacant .berth { height: 2.5rem }
.berth:has(:global(li + li)) { border-radius: var(--radius); outline: 2px solid var(--ring) }
.launch { font-weight: 600; color: var(--muted-foreground) }

.captions, .flight {
  display: grid;
  grid-template-columns: var(--flight-columns);
  gap: 0.4rem 0.75rem;
  align-items: center;
}
.captions {
  padding: 0 calc(var(--actions-width) + 0.5rem) 0.35rem 5.5rem;
  font-size: 0.75rem;
  color: var(--muted-foreground);
}
.flight { flex: 1; min-width: 0; padding: 0.4rem 0.5rem; border-radius: var(--radius) }
.flight.gone {
  position: relative;
  padding-block: 0;
  padding-inline-start: 2.5rem;
  background: var(--muted);
}
.fill {
  position: relative;
  display: flex;
  justify-content: start;
  gap: 0.3rem;
  align-items: center;
  padding: 0.35rem 0.5rem;
  border-radius: var(--radius);
  color: var(--muted-foreground);
}
.berth :global(li:hover) { box-shadow: inset 0 0 0 1px var(--ring) }
.fill:hover { background: var(--selected) }
.marked { display: flex; min-width: 0 }
.wanted { position: relative; flex: none; margin-inline-start: 0.3rem; color: var(--warning-mark) }
.berth :global(li:has(.held)) { background: var(--destructive-soft) }
.part { display: grid; min-width: 0; white-space: nowrap }
.aircraft, .battery { overflow: hidden; text-overflow: ellipsis; white-space: nowrap }
.outcome { justify-items: end; text-align: end }
.outcome:has(.flag) { line-height: 1.15 }
.flag { font-weight: 600; color: var(--destructive) }

/* With long names, the parcel has a row to itself, above the aircraft and the battery. */
@container (width >= 44rem) {
  .roomy :is(.captions, .slot) {
    --flight-height: 5rem;
    --flight-columns: minmax(0, 10fr) minmax(0, 11fr) 8.5rem;
  }
  .roomy :is(.captions, .flight) { gap: 0.1rem 0.5rem }
  .roomy .captions > :first-child { display: none }
  .roomy .flight > :global(.parcel), .roomy .outcome {
    display: flex;
    gap: 0.5rem;
    align-items: center;
  }
  .roomy .flight > :global(.parcel) { grid-area: 1 / 1 / 2 / 3 }
  .roomy .flight :global(.title) { flex: none; max-width: 100% }
  .roomy .flight:has(.flag) > :global(.parcel) { padding-inline-end: 7rem }
  .roomy .outcome { grid-area: 1 / 3; justify-content: end }
}

@container (width < 44rem) {
  .captions, .hint { display: none }
  .slot { --flight-height: 8.75rem; grid-template-columns: 3.75rem minmax(0, 1fr) }
  .launch { grid-area: 1 / 1 }
  .actions { grid-area: 1 / 1; align-self: end; justify-items: start; padding-bottom: 0.3rem }
  .flight { grid-template-columns: 4fr 5fr }
  .flight.gone { padding-inline-start: 0.5rem }
  .flight > :global(.parcel) { grid-area: 1 / 1 / 2 / 3; padding-inline-end: 5.5rem }
  .flight > :global(.return) { grid-column: 1 / 3 }
  .outcome { grid-area: 1 / 2 }
}

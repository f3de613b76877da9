.timeline { display: flex; flex-direction: column; gap: 5px }
.timeline > header { margin-bottom: 0.3rem }

/* With many batteries this scrolls, so that the slots and warnings stay on the first screen. The
   scrubber is inside it, and so lines up with the lanes whether or not there's a scroll bar. */
.lanes {
  display: flex;
  flex: 1;
  flex-direction: column;
  gap: 5px;
  max-height: 18rem;
  overflow: hidden auto;
}

.is-flying { --phase: var(--flying) }
.is-cooling { --phase: var(--cooling) }
.is-charging { --phase: var(--charging) }
.is-full { --phase: var(--full) }
.is-past, .elapsed { --phase: color-mix(in srgb, var(--foreground) 12%, transparent) }

.more { margin-inline-end: auto; font-size: 0.75rem }
.legend {
  display: flex;
  flex-wrap: wrap;
  gap: 0 0.9rem;
  margin: 0;
  padding: 0;
  list-style: none;
  font-size: 0.75rem;
  color: var(--muted-foreground);
}
.legend li { display: flex; gap: 0.3rem; align-items: center; margin: 0 }
.legend li::before {
  content: "";
  width: 0.7rem;
  height: 0.7rem;
  border-radius: 2px;
  background: var(--phase);
}
.legend .is-reserve::before { height: 0; border-top: 1px dashed var(--destructive) }

.lane, .scrubber {
  --name-width: clamp(3.4rem, var(--widest-name), min(20rem, 35%));
  display: grid;
  grid-template-columns: var(--name-width) minmax(0, 1fr) 6.2rem;
  gap: 1rem;
  align-items: center;
}
.lane { flex: 1; min-height: 2rem; max-height: 4rem }
.name, .state { display: grid; line-height: 1.15; white-space: nowrap }
.name strong { overflow: hidden; text-overflow: ellipsis }

/* The bare track is a battery that's full. */
.track { position: relative; height: 100%; border-radius: 4px; background: var(--full) }
.withdrawn .track {
  background: repeating-linear-gradient(135deg, var(--accent) 0 3px, transparent 3px 8px);
}
.stretch {
  position: absolute;
  top: 0;
  bottom: 0;
  overflow: hidden;
  background: color-mix(in srgb, var(--phase) 18%, var(--card));
}
.stretch svg { position: absolute; width: 100%; height: 100%; fill: var(--phase) }
.bound-for {
  position: absolute;
  inset: 22% 0 auto 0.25rem;
  overflow: hidden;
  font-size: 0.72rem;
  font-weight: 600;
  text-overflow: ellipsis;
  white-space: nowrap;
}
.reserve {
  position: absolute;
  right: 0;
  left: 0;
  border-top: 1px dashed var(--destructive);
  opacity: 0.5;
  pointer-events: none;
}
.elapsed {
  position: absolute;
  inset: 0 auto 0 0;
  border-radius: 4px 0 0 4px;
  background: var(--phase);
  pointer-events: none;
}
.cursor {
  position: absolute;
  top: 0;
  bottom: -5px;
  width: 2px;
  margin-left: -1px;
  background: var(--foreground);
  pointer-events: none;
}

.scrubber { position: sticky; bottom: 0; flex: none; margin-top: auto; background: var(--card) }
.axis { position: relative; height: 2.4rem }

/* It overhangs by half a thumb at each end, so that the thumb lines up with the cursor. */
.axis input {
  position: absolute;
  left: -8px;
  width: calc(100% + 16px);
  max-width: none;
  height: 1.2rem;
  min-height: 0;
  margin: 0;
}
.tick { position: absolute; bottom: 0; translate: -50%; font-size: 0.72rem; white-space: nowrap }
.now { font-size: 1.2rem; white-space: nowrap }

@media (width < 36rem) {
  .lane, .scrubber { grid-template-columns: var(--name-width) minmax(0, 1fr); row-gap: 0.1rem }
  .lanes { max-height: none; overflow: visible }
  .more { display: none }
  .scrubber { position: static }
  .lane { flex: none; max-height: none }
  .cursor { bottom: 0 }
  .track { min-height: 2rem }
  .state { display: flex; grid-column: 2; gap: 0.3rem; align-items: baseline; font-size: 0.8rem }
  .now { grid-column: 2; text-align: center }
}

.parcel, .return { display: grid; min-width: 0 }
.title { display: flex; gap: 0.4rem; align-items: center; min-width: 0 }
.clinic, .details { overflow: hidden; text-overflow: ellipsis; white-space: nowrap }

.return { gap: 0.25rem }
.figures {
  display: flex;
  gap: 0.4rem;
  justify-content: space-between;
  align-items: baseline;
  white-space: nowrap;
}
.gauge { position: relative; height: 6px; border-radius: 3px; background: var(--accent) }
.level {
  display: block;
  height: 100%;
  border-radius: 3px;
  background: var(--success-mark);
  transition: width 0.2s;
}
.reserve {
  position: absolute;
  top: -2px;
  bottom: -2px;
  width: 2px;
  margin-left: -1px;
  background: var(--foreground);
}
.low .level { background: var(--destructive) }
.low .return-charge { color: var(--destructive) }

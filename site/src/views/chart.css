.frame {
  --ruler-height: 1.5rem;
  --lane-height: 2.9rem;
  --thread-height: 1.9rem;
  display: grid;
  grid-template-columns: 10.8rem minmax(0, 1fr);
  grid-auto-rows: max-content;
  max-height: max(24rem, 60vh);
  overflow-y: auto;
}

.names { padding-block-start: var(--ruler-height) }

.lane-name {
  display: grid;
  align-items: center;
  height: var(--lane-height);
  margin: 0;
  padding-inline-end: 0.6rem;
  font-size: 0.8rem;
  line-height: 1.2;
  text-align: end;
  color: var(--muted-foreground);
}

.scroller { overflow-x: auto }

.cloth {
  position: relative;
  overflow: clip;
  user-select: none;
  touch-action: pan-y;
  cursor: col-resize;
}

/* Once there's more than fits, a finger scrolls the chart, and a tap moves the playhead. */
.cloth.zoomed { touch-action: auto }

.ruler { height: var(--ruler-height) }

.tick {
  position: absolute;
  inset-block: 0;
  padding-inline-start: 0.3rem;
  border-inline-start: 1px solid var(--rule);
  font-size: 0.72rem;
  color: var(--muted-foreground);
}

.playhead {
  position: absolute;
  inset-block: 0;
  width: 2px;
  margin-inline-start: -1px;
  background: var(--foreground);
  pointer-events: none;
}

.playhead::before {
  content: "";
  position: absolute;
  left: -5px;
  border: 6px solid transparent;
  border-top: 9px solid var(--foreground);
}

input:focus-visible + .playhead { outline: 2px solid var(--ring); outline-offset: 2px }

@media (max-width: 40rem) {
  .frame { grid-template-columns: 6.2rem minmax(0, 1fr) }
  .totals { order: 1; width: 100% }
  .tick:nth-child(even) { color: transparent }
}

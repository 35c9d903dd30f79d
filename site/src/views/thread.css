.thread-name {
  display: flex;
  align-items: center;
  justify-content: end;
  gap: 0.5rem;
  height: var(--thread-height);
  margin: 0;
  padding: 0.4rem 0.6rem 0 0;
}

.thread-name :global(.arabic) {
  overflow: hidden;
  text-overflow: ellipsis;
  white-space: nowrap;
  font-size: 0.95rem;
}

.thread-name small {
  flex: none;
  font-size: 0.72rem;
  font-variant-numeric: tabular-nums;
  color: var(--muted-foreground);
}

.thread-name .short { font-weight: 700; color: var(--missed) }

.thread { position: relative; height: var(--thread-height) }
.thread svg { position: absolute; width: 100%; height: 100% }

.thread path {
  fill: none;
  stroke: var(--tint);
  stroke-width: 1.5;
  vector-effect: non-scaling-stroke;
}

.thread span { position: absolute; top: 70%; min-width: 3px; translate: 0 -50% }

.taught { height: 1.05rem; border-radius: 0.25rem; background: var(--tint) }
.asked { height: 0.7rem; border-radius: 1rem; background: var(--tint) }

.recalled {
  box-sizing: border-box;
  height: 1.05rem;
  border-block: 3px solid var(--tint);
  background: color-mix(in srgb, var(--tint) 35%, var(--paper));
  box-shadow: inset 0 0 0 0.5px var(--paper);
}

.recalls-name { font-size: 0.85rem }

.window {
  height: 0.7rem;
  border-radius: 1rem;
  background: color-mix(in srgb, var(--tint) 18%, transparent);
}

.missed { height: 0.7rem; border: 1.5px dashed var(--missed); border-radius: 1rem }

.legend {
  --hue: 185;
  display: flex;
  flex-wrap: wrap;
  justify-content: end;
  gap: 0.2rem 1.1rem;
  margin: 0.7rem 0 0;
  padding: 0;
  font-size: 0.78rem;
  color: var(--muted-foreground);
}

.legend li { display: flex; align-items: center; gap: 0.35rem; margin: 0 }
.legend span { width: 1.2rem }

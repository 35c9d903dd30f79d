/* The line through the middle shows wherever the lesson is quiet. */
.lane {
  position: relative;
  height: var(--lane-height);
  background: linear-gradient(var(--rule), var(--rule)) center / 100% 2px no-repeat;
}

.clip, .review, .recall {
  position: absolute;
  min-width: 2px;
  border-radius: 0.3rem;
  background: var(--tint);
  box-shadow: inset 0 0 0 0.5px var(--paper);
}

.clip {
  container-type: inline-size;
  display: grid;
  place-content: center;
  inset-block: 0.25rem;
  color: var(--paper);
  font-size: 0.75rem;
  cursor: grab;
}

.review { inset-block: 1rem; border-radius: 1rem }

.recall {
  inset-block: 0.85rem;
  border-radius: 0;
  background: color-mix(in srgb, var(--tint) 35%, var(--paper));
  border-block: 3px solid var(--tint);
}

.held {
  z-index: 2;
  translate: -50% -0.5rem;
  opacity: 0.9;
  box-shadow: 0 4px 10px #0006;
  cursor: grabbing;
}

.landing {
  position: absolute;
  z-index: 1;
  inset-block: -0.4rem;
  width: 4px;
  margin-inline-start: -2px;
  border-radius: 2px;
  background: var(--primary);
  outline: 2px solid var(--paper);
}

@container (max-width: 13px) {
  .clip :global(svg) { display: none }
}

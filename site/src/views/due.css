.due { display: flex; flex-direction: column; height: 16.5rem }

ul { margin: 0 -0.4rem; padding: 0; overflow-y: auto }

li {
  display: flex;
  align-items: center;
  gap: 0.45rem;
  margin: 0 0 1px;
  padding: 0.08rem 0.4rem;
  border-radius: 0.4rem;
  font-size: 0.9rem;
}

li::before {
  content: "";
  flex: none;
  width: 0.6rem;
  height: 0.6rem;
  box-sizing: border-box;
  border: 2px solid var(--tint);
  border-radius: 50%;
}

bdi { overflow: hidden; text-overflow: ellipsis; white-space: nowrap }

small {
  flex: none;
  margin-inline-start: auto;
  font-size: 0.78rem;
  font-variant-numeric: tabular-nums;
}

.is-later { color: var(--muted-foreground) }
.is-due, .is-asking { background: color-mix(in srgb, var(--tint) 12%, transparent) }
.is-due::before, .is-asking::before { background: var(--tint) }
.is-asking { font-weight: 700; box-shadow: inset 0 0 0 1.5px var(--tint) }
.lost { color: var(--missed) }

@media (max-width: 48rem) {
  .due { height: 11rem }
}

.order :global(ul) { gap: 0; max-height: max(44rem, 100vh - 10rem); overflow-y: auto }
.order :global(li) { gap: 0.1rem; padding: 0.3rem 0; border: 0; background: var(--paper) }

.clip-row { display: flex; flex: 1; align-items: center; gap: 0.5rem; min-width: 0 }
.clip-row time { font-size: 0.8rem; color: var(--muted-foreground) }

.clip-badge {
  display: grid;
  flex: none;
  place-items: center;
  width: 1.9rem;
  height: 1.9rem;
  border-radius: 0.5rem;
  background: var(--tint);
  color: var(--paper);
}

.clip-words { display: grid; flex: 1; min-width: 0; line-height: 1.3; text-align: start }
.clip-words > * { overflow: hidden; text-overflow: ellipsis; white-space: nowrap }
.clip-words strong { font-size: 0.92rem; font-weight: 600 }
.clip-words small { color: var(--muted-foreground) }
.clip-words .part { white-space: normal; font-style: italic }

.playing :is(strong, time) { font-weight: 700; color: var(--primary-text) }

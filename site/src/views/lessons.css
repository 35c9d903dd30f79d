ul { margin: 0.75rem 0; padding: 0 }

li {
  display: flex;
  align-items: center;
  gap: 0.25rem;
  margin: 0;
  padding: 0.45rem 0.6rem;
  border-radius: 0.5rem;
}

.open { background: color-mix(in srgb, var(--primary) 10%, transparent) }

.plain {
  display: grid;
  flex: 1;
  justify-content: start;
  gap: 0;
  min-width: 0;
  overflow-wrap: anywhere;
  text-align: start;
}

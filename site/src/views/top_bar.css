.top-bar {
  display: grid;
  grid-template-columns: minmax(0, 1fr) auto minmax(max-content, 1fr);
  align-items: center;
  gap: 0.5rem 0.75rem;
  padding-block: 0.8rem;
}

.title { display: flex; align-items: center; gap: 0.75rem }

.logo {
  display: grid;
  flex: none;
  place-items: center;
  width: 2.6rem;
  height: 2.6rem;
  border-radius: 0.75rem;
  font-size: 1.25rem;
  background: var(--primary);
  color: var(--primary-foreground);
}

hgroup { display: block; min-width: 0 }

hgroup p {
  margin: 0;
  font-size: 0.72rem;
  font-weight: 600;
  letter-spacing: 0.08em;
  text-transform: uppercase;
  color: var(--primary-text);
}

.follows { display: block; overflow-wrap: anywhere }

h1 { margin: 0; font-size: 1.45rem; line-height: 1.15; overflow-wrap: anywhere }

@media (max-width: 52rem) {
  .top-bar { display: flex; flex-wrap: wrap; column-gap: 0 }
  .title { width: 100% }
}

.phrases { display: grid; gap: 0.6rem; max-height: 22rem; overflow-y: auto }

h3 {
  display: flex;
  align-items: center;
  gap: 0.45rem;
  margin: 0;
  font: 600 0.95rem / 1.5 var(--font-sans);
  letter-spacing: 0;
}

h3::before {
  content: "";
  flex: none;
  width: 0.6rem;
  height: 0.6rem;
  border-radius: 50%;
  background: var(--tint);
}

h3 :global(.arabic) { font-weight: 400 }

ul { margin: 0; padding-inline-start: 1.05rem }

li {
  display: flex;
  align-items: baseline;
  justify-content: space-between;
  gap: 0.75rem;
  margin: 0;
  font-size: 0.88rem;
  color: var(--muted-foreground);
}

b { font-weight: 400; color: var(--foreground) }
.link { flex: none; font-size: inherit }

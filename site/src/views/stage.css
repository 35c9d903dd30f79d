.stage {
  --sand: #f2c879;
  display: flex;
  flex-direction: column;
  gap: 0.4rem;
  min-width: 0;
  height: 16.5rem;
  padding: 0.9rem 1.1rem;
  border-radius: 0.9rem;
  background: radial-gradient(120% 140% at 50% 0, #17544e, #0c2b2a);
  color: #fbf6ea;
}

.eyebrow {
  flex: none;
  margin: 0;
  overflow: hidden;
  text-overflow: ellipsis;
  white-space: nowrap;
  font-size: 0.82rem;
  color: #b5d0cb;
}

.eyebrow b { color: var(--sand) }

.line {
  display: grid;
  flex: 1;
  align-content: safe center;
  min-height: 0;
  overflow-y: auto;
  overflow-wrap: anywhere;
  text-align: center;
}

.words { margin: 0; font: 1.7rem / 1.25 var(--font-heading); text-wrap: balance }
.words :global(.arabic) { font-size: 2.7rem; line-height: 1.55 }
.hushed { font-style: italic; color: var(--sand) }
.gloss { margin: 0; color: #cfe2de }

.progress {
  display: flex;
  gap: 3px;
  margin: 0;
  padding: 0;
  list-style: none;
  font-size: 0.72rem;
  color: #9fbfb9;
}

.progress li {
  flex-basis: 0;
  min-width: 0;
  margin: 0;
  overflow: hidden;
  text-overflow: ellipsis;
  white-space: nowrap;
}

.progress .current { color: var(--sand) }

.bar {
  display: block;
  height: 5px;
  margin-block-end: 0.15rem;
  overflow: hidden;
  border-radius: 3px;
  background: #ffffff26;
}

.bar span { display: block; height: 100%; background: var(--sand) }

.transport { display: flex; align-items: center; gap: 0.25rem }
.transport time { margin-inline-start: auto; white-space: nowrap; color: #cfe2de }
.transport :global(.icon) { background: none; color: #cfe2de }
.transport :global(.icon:hover) { background: #ffffff1f }
.begin { justify-self: center; margin-block-start: 0.8rem }

.play, .begin {
  min-width: 6.2rem;
  border: 0;
  border-radius: 2rem;
  background: var(--sand);
  color: #23190a;
  font-weight: 700;
}

@media (max-width: 40rem) {
  .words { font-size: 1.35rem }
  .words :global(.arabic) { font-size: 2rem }
}

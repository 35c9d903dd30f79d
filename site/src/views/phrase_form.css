.with-length {
  display: grid;
  grid-template-columns: minmax(0, 1fr) 14rem;
  align-items: end;
  gap: 0.5rem 1rem;
}

.word-picker { display: grid; gap: 0.35rem }

@media (max-width: 40rem) {
  .with-length { grid-template-columns: minmax(0, 1fr) }
}

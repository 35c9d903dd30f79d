.form-dialog { width: min(40rem, 100% - 1.5rem); max-width: none }

.length-field {
  display: grid;
  grid-template-columns: minmax(0, 1fr) 6.4rem;
  align-items: end;
  gap: 0.4rem;
  max-width: 18rem;
}

.length-field label { white-space: nowrap }

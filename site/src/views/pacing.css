.slider {
  display: grid;
  grid-template-columns: 1fr auto;
  margin-block-end: 0.4rem;
  font-size: 0.9rem;
}

.slider input { grid-column: 1 / -1; width: 100%; margin: 0 }

ol { margin: 0.3rem 0 0; font-size: 0.88rem }
li { margin: 0 }

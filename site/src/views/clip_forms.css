.turns { display: grid; gap: 0.4rem }
.turns > button { justify-self: start }
.turn { display: grid; grid-template-columns: auto minmax(0, 1fr) auto; gap: 0.4rem }
.turn select { width: 100% }

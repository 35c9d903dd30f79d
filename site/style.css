@import "stet/look";

@palette { color: #0f6b63; gray: warm }

/* Each view has a sheet of its own beside it. This one has the frame, and what they share. */
:root {
  --font-size: 15px;
  --font-heading: "Iowan Old Style", "Palatino Linotype", Palatino, Georgia, serif;
  --limestone: light-dark(#f4eee2, #171614);
  --paper: light-dark(#fffdf8, #211f1c);
  --rule: light-dark(#e4dbc9, #38342e);
  --missed: light-dark(#b3261e, #ff8f85);
}

html, body { background: var(--limestone) }

.app { max-width: 110rem; margin-inline: auto; padding: 0 1.25rem 2rem }
.app > main, .app [role="tabpanel"] { margin: 0; padding: 0 }

.tools {
  display: flex;
  flex-wrap: wrap;
  align-items: center;
  gap: 0.25rem;
  margin-inline-start: auto;
}

.desk {
  display: grid;
  grid-template: "stage due order" "chart chart order" "missed pacing order" 1fr / minmax(0, 1fr) 21rem 23rem;
  align-items: start;
  gap: 0.9rem;
}

.stage { grid-area: stage }
.due { grid-area: due }
.chart { grid-area: chart }
.order { grid-area: order }
.misses { grid-area: missed }
.pacing { grid-area: pacing }

.panel {
  --background: var(--paper);
  min-width: 0;
  padding: 0.9rem 1rem;
  border: 1px solid var(--rule);
  border-radius: 0.9rem;
  background: var(--paper);
}

.panel > header {
  display: flex;
  flex-wrap: wrap;
  align-items: center;
  gap: 0.4rem 0.75rem;
  min-height: 2rem;
  margin-block-end: 0.6rem;
}

.panel h2 { margin: 0; font-size: 1.2rem }
.hint { margin: 0; font-size: 0.88rem; color: var(--muted-foreground) }

time { font-variant-numeric: tabular-nums }
.arabic { font-family: "Noto Naskh Arabic", "Geeza Pro", "Segoe UI", "DejaVu Sans", sans-serif }

/* A phrase's color comes from its --hue. The other kinds of clip are drab, so that phrases stand out. */
.tinted { --tint: light-dark(oklch(0.56 0.13 var(--hue)), oklch(0.75 0.12 var(--hue))) }
.tinted.is-dialogue { --tint: light-dark(#33414a, #c3d0d8) }
.tinted.is-narration, .tinted.is-practice { --tint: light-dark(#857863, #a3967f) }

@media (max-width: 72rem) {
  .desk {
    grid-template: "stage due" "chart chart" "order missed" "order pacing" 1fr / minmax(0, 1fr) 21rem;
  }
}

@media (max-width: 48rem) {
  .desk { grid-template: "stage" "due" "chart" "order" "missed" "pacing" / minmax(0, 1fr) }
}

@media (max-width: 40rem) {
  .app { padding-inline: 0.6rem }
}

@media print {
  :root { --font-size: 13px }
  html, body, .panel { border: 0; background: none }
  .app, .panel { padding: 0 }
  .tools, .top-bar button, [role="tablist"] { display: none }
}

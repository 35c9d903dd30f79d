.script { max-width: 66rem; margin-inline: auto }

/* Only the first line of a section has a rule above it, so that a review reads as one thing. */
.script :global(tbody :is(td, th)) { height: auto; padding-block: 0.25rem; border-block: 0 }

@media print, (min-width: 40.1rem) {
  .script :global(tbody tr:has(.section) > *) { border-block-start: 1px solid var(--rule) }
}

.spoken :global(.arabic) { font-size: 1.3rem }
.spoken { display: flex; flex-wrap: wrap; align-items: baseline; column-gap: 0.75rem }
.spoken i { color: var(--muted-foreground) }
.unspoken { font-style: italic; color: var(--muted-foreground) }

.left-out { display: grid; gap: 0.6rem; margin-block-start: 1.2rem }

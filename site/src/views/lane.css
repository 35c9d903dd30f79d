/* The line through the middle shows wherever the lesson is quiet. */
.lane { position: relative; height: var(--lane-height); background: linear-gradient(var(--rule), var(--rule)) center / 100% 2px no-repeat }

.clip, .review { position: absolute; min-width: 2px; border-radius: 0.3rem; background: var(--tint); box-shadow: inset 0 0 0 0.5px var(--paper) }
.clip { container-type: inline-size; display: grid; place-content: center; inset-block: 0.25rem; color: var(--paper); font-size: 0.75rem }
.review { inset-block: 1rem; border-radius: 1rem }

@container (max-width: 15px) {
  .clip :global(svg) { display: none }
}

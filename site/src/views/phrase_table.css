.headword { display: flex; align-items: center; gap: 0.6rem; font-size: 1.25rem; font-weight: 400 }

.headword::before {
  content: "";
  flex: none;
  width: 0.6rem;
  height: 0.6rem;
  border-radius: 50%;
  background: var(--tint);
}

.warning { display: block }
.row-buttons { display: flex; justify-content: end }
.row-buttons :global(button) { margin-inline: 0 }
.earlier { margin: 0 0.6rem 0 0 }

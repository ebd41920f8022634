.entry {
  display: flex;
  justify-content: space-between;
  gap: 1rem;
  width: calc(100% + 1rem);
  max-width: none;
  margin-inline: -0.5rem;
  padding: 0.3rem 0.5rem;
  border-radius: var(--radius);
  text-align: start;
}

.entry:hover { background: var(--muted) }
.entry[aria-pressed="true"] { background: color-mix(in srgb, var(--signal) 25%, transparent) }
.additions { margin-top: 0.4rem }

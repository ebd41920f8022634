.inspector {
  padding: 0.5rem 1rem 0.9rem;
  border-top: 3px solid var(--signal);
  background: var(--card);
}

header { display: flex; align-items: center; margin: 0 -0.5rem 0.4rem 0 }
strong { flex: 1 }
.tick-box { margin: 0 0 0.4rem }

.route-gaps { grid-column: 1 / -1 }
dl { display: grid; grid-template-columns: repeat(2, minmax(0, 1fr)); gap: 0 0.75rem; margin: 0 }
dl div { display: flex; align-items: baseline; gap: 0.5rem; font-size: 0.85rem }
dl div:nth-child(even) { padding-left: 0.75rem; border-left: 1px solid var(--border) }
dt { font-weight: 400 }
dd { flex: none; margin: 0; font-weight: 600; font-variant-numeric: tabular-nums }

@media (max-width: 60rem) {
  .inspector { position: sticky; bottom: 0; z-index: 5 }
}

@media print {
  .inspector { display: none }
}

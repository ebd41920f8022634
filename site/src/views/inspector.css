.inspector {
  padding: 0.5rem 1rem 0.9rem;
  border-top: 3px solid var(--signal);
  background: var(--card);
}

header { display: flex; align-items: center; margin: 0 -0.5rem 0.4rem 0 }
strong { flex: 1 }
.tick-box { margin: 0 0 0.4rem }

.route-gaps { grid-column: 1 / -1 }
dl { display: grid; grid-template-columns: repeat(2, minmax(0, 1fr)); gap: 0 1.5rem; margin: 0 }
dl div { display: flex; justify-content: space-between; gap: 0.5rem; font-size: 0.85rem }
dt { font-weight: 400 }
dd { flex: none; margin: 0; font-weight: 600; font-variant-numeric: tabular-nums }

@media (max-width: 60rem) {
  .inspector { position: sticky; bottom: 0; z-index: 5 }
}

@media print {
  .inspector { display: none }
}

.inspector {
  padding: 0.5rem 1rem 0.9rem;
  border-top: 3px solid var(--signal);
  background: var(--card);
}

header { display: flex; align-items: center; margin: 0 -0.5rem 0.4rem 0 }
strong { flex: 1 }
.tick-box { margin: 0 0 0.4rem }

@media (max-width: 60rem) {
  .inspector { position: sticky; bottom: 0; z-index: 5 }
}

@media print {
  .inspector { display: none }
}

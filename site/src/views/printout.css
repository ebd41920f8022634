.printout { padding: 0 1rem 1rem }
p { margin: 0 }

.dimensions {
  display: grid;
  grid-template-columns: auto 1fr;
  align-items: end;
  gap: 0.3rem 1rem;
  margin-top: 0.8rem;
  break-inside: avoid;
}

h4 { grid-column: 1 / -1; margin: 0; font-size: 0.9rem }
strong, dd { margin: 0; font-size: 0.82rem }
dl { display: grid; grid-template-columns: repeat(5, 1fr) 1.5fr; align-items: end; gap: 0.4rem; margin: 0 }
dt { color: var(--muted-foreground); font-size: 0.75rem; font-weight: 400 }

@media screen {
  .printout { display: none }
}

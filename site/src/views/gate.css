/* The list gives up room, and scrolls, before the tabs under it lose theirs. */
.gate { display: flex; flex-direction: column; min-height: 7rem }

h2 {
  margin: 0;
  padding: 0.5rem 1rem;
  background: var(--tone);
  color: var(--background);
  font-size: 1.05rem;
}

.tight h2 { background: var(--signal); color: #15181d }

.route-list { margin: 0; padding: 0; overflow-y: auto }
.route-list :global(:is(th, td)) { height: auto; padding: 0.2rem 1rem; font-size: 0.85rem }
.route-list :global(:is(th, td):nth-child(2)) { padding-inline: 0 }
.row-link { text-align: start }
.result { color: var(--tone); font-weight: 600 }

/* A printout is the same whichever route is open. */
@media screen {
  .route-list :global(tr:has([aria-current="true"])) { --row-background: var(--muted) }
  .row-link[aria-current="true"] { font-weight: 700 }
}

@media print {
  .route-list :global(:is(tr, td)) { background: none }
}

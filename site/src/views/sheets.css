/* Each route starts a sheet of paper, and its table goes beside its lists to stay on that one. */
.sheet + .sheet { break-before: page }
.panel-body { grid-template: auto auto 1fr / minmax(0, 1fr) minmax(0, 24rem) }
.panel-body > :global(section:last-child) { grid-area: 1 / 2 / -1 }

.heading { break-inside: avoid }
h2 { margin: 1rem 1rem 0; font-size: 1.2rem }

/* On the screen, this marks where the open route's truck stands. */
.sheet :global(.finding) { background: none }

@media screen {
  .sheets { display: none }
}

.verdict {
  --tone: var(--muted-foreground);
  display: grid;
  flex: none;
  grid-template-rows: auto 1fr;
  justify-items: start;
  min-height: 6.5rem;
  padding: 0.9rem 1rem;
  border-top: 4px solid var(--tone);
  background: color-mix(in srgb, var(--tone) 11%, var(--card));
}

.bad { --tone: light-dark(#c2261f, #ff8078) }
.tight { --tone: light-dark(#915c00, #ffc933) }
.good { --tone: light-dark(#14753c, #5cd48c) }

h2 { display: flex; align-items: center; gap: 0.5rem; margin: 0; color: var(--tone); font-size: 1.3rem }
p { margin: 0.3rem 0 0; text-wrap: balance }
button { margin-top: 0.6rem }

@media print {
  button { display: none }
}

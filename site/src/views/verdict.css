.verdict {
  display: flex;
  flex: none;
  flex-direction: column;
  align-items: start;
  min-height: 6.5rem;
  padding: 0.9rem 1rem;
  border-top: 4px solid var(--tone);
  background: color-mix(in srgb, var(--tone) 11%, var(--card));
}

h2 { display: flex; align-items: center; gap: 0.5rem; margin: 0; color: var(--tone); font-size: 1.3rem }
small { margin-top: -0.4rem; font-weight: 600 }
p { flex: 1; margin: 0.3rem 0 0; text-wrap: balance }
button { margin-top: 0.6rem }

@media print {
  button { display: none }
}

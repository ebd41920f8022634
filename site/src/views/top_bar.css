.top-bar {
  display: flex;
  grid-column: 1 / -1;
  align-items: center;
  gap: 0.25rem;
  padding: 0.45rem 0.75rem;
  background: #15181d;
  color: var(--foreground);
}

.logo {
  display: grid;
  flex: none;
  place-items: center;
  width: 2rem;
  height: 2rem;
  border-radius: 0.45rem;
  background: var(--signal);
  color: #15181d;
}

h1 { margin: 0 0.5rem; font-size: 1.05rem; white-space: nowrap }

.plan-name {
  flex: 1;
  overflow: hidden;
  color: var(--muted-foreground);
  text-overflow: ellipsis;
  white-space: nowrap;
}

@media screen and (max-width: 42rem) {
  .top-bar { gap: 0 }
  h1 { flex: 1; margin-left: 0; font-size: 0.9rem; line-height: 1.1; white-space: normal }
  .logo, .plan-name { display: none }
}

@media print {
  .top-bar { background: none; color: black }
  .plan-name { color: black }
  .top-bar :global(button) { display: none }
}

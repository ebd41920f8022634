ol { margin: 0 -0.5rem; padding: 0; list-style: none }
p { margin: 0 }

.finding {
  display: flex;
  align-items: center;
  justify-content: start;
  gap: 0.7rem;
  width: 100%;
  padding: 0.4rem 0.5rem;
  border-radius: var(--radius);
  text-align: start;
}

.finding:hover, .finding.shown { background: var(--muted) }
.finding strong, .finding small { display: block }

.mark {
  display: grid;
  flex: none;
  place-items: center;
  width: 1.5rem;
  height: 1.5rem;
  border-radius: 50%;
  font-size: 0.8rem;
  font-weight: 700;
}

.collision { background: #d62f28; color: white }
.excess { background: var(--caution); color: black }
.gap { background: var(--foreground); color: var(--background) }

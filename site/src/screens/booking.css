.lock-note { display: flex; gap: 0.5em; align-items: center }

.chains { display: grid; gap: 0.6rem; margin: 0; padding: 0; list-style: none }

/* Each rider is a link in a chain, between where the bike has been and where it goes. */
.chains > li { display: grid; grid-template-columns: 1fr minmax(19rem, 1.1fr) 1fr; align-items: stretch }

.before, .after { display: grid; align-content: center; padding: 0.6rem 1rem; margin-block: 0.3rem }
.before > small, .after > small { color: var(--muted-foreground) }
.before, .after:has(small) { background: var(--secondary) }
.before { border-radius: var(--radius) 0 0 var(--radius) }
.after { border-radius: 0 var(--radius) var(--radius) 0 }
.is-short .before { background: var(--destructive-soft) }

.rider {
  display: flex;
  gap: 0.75rem;
  align-items: center;
  padding: 0.9rem 1rem;
  border: 1px solid var(--border);
  border-radius: var(--radius);
  background: var(--card);
  box-shadow: 0 1px 4px #0001;
}

.rider > :first-child { flex: 1; overflow-wrap: anywhere }

@media (width < 60rem) {
  .chains { gap: 1.25rem }
  .chains > li { grid-template-columns: 1fr }
  .before, .after { margin: 0 0.6rem }
  .before { border-radius: var(--radius) var(--radius) 0 0 }
  .after { border-radius: 0 0 var(--radius) var(--radius) }
}

.runs, .loads { display: grid; gap: 0.6rem; margin: 0; padding: 0; list-style: none }
.segmented { justify-self: start; align-self: start }

.runs > li {
  display: grid;
  grid-template-columns: 8rem 16rem minmax(0, 1fr);
  gap: 0.6rem 1rem;
  align-items: start;
  break-inside: avoid;
}

.runs > .is-today { border-color: var(--primary); background: var(--selected) }
.did-not-go { grid-column: 1 / -1; justify-self: start }
.plate { margin-inline-end: 0.25em }

@media (width < 70rem) {
  .runs > li { grid-template-columns: auto minmax(0, 1fr) }
  .loads { grid-column: 1 / -1 }
}

.runs, .loads { display: grid; gap: 0.6rem; margin: 0; padding: 0; list-style: none }
.segmented { justify-self: start; align-self: start }

.van-day { display: grid; grid-template-columns: 8rem minmax(0, 1fr); gap: 0.6rem 1rem; align-items: start }
.when { margin: 0.75rem 0 0; font: inherit; break-after: avoid }

.runs > li {
  display: grid;
  grid-template-columns: 14rem minmax(0, 1fr) auto;
  gap: 0.6rem 1rem;
  align-items: start;
  break-inside: avoid;
}

.is-today .runs > li { border-color: var(--primary); background: var(--selected) }
.run-tools { --gap: 0.4rem }
.plate { margin-inline-end: 0.25em }

@media (width < 70rem) {
  .van-day, .runs > li { grid-template-columns: minmax(0, 1fr) }
  .when { display: flex; flex-wrap: wrap; gap: 0 0.75rem; align-items: baseline }
}

@media print {
  .runs > li { grid-template-columns: 14rem minmax(0, 1fr) auto }
  .run-tools .badge { border: 1px solid; font-weight: 700 }
}

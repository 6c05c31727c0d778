.legend { --gap: 0.4rem 1rem; font-size: 0.85rem }
.legend > span { display: inline-flex; gap: 0.3em; align-items: center }

.chart {
  max-height: max(20rem, 100dvh - 12.5rem);
  overflow: auto;
  padding-bottom: 0.5rem;
  border: 1px solid var(--border);
  border-radius: var(--radius);
  background: var(--card);
}

.chart h2 { position: sticky; left: 0; margin: 0; padding: 0.55rem 0.6rem 0.1rem; font-size: 0.8rem; color: var(--muted-foreground) }

.lane {
  display: grid;
  grid-template-columns: 4.5rem repeat(var(--days), minmax(0, 1fr));
  min-width: 56rem;
  font-size: 0.75rem;
}

.lane > * { grid-row: 1 }
.heading { position: sticky; left: 0; z-index: 1; display: flex; align-items: center; padding-left: 0.6rem; background: var(--card) }

.calendar { position: sticky; top: 0; z-index: 2; border-bottom: 1px solid var(--border); background: var(--card) }
.date { display: grid; padding-block: 0.25rem; text-align: center; font-weight: 600; line-height: 1.25 }
.date small { font-size: 0.7rem; font-weight: 400 }
.is-weekend { background: var(--muted) }
.is-today { background: var(--primary); color: var(--primary-foreground) }
.is-today small { color: inherit }

.now { grid-column: calc(var(--start) + 2); background: var(--selected) }
.stretch { grid-column: calc(var(--start) + 2) / span var(--length); display: grid; height: 1.7rem; padding-block: 2px }

.bar { display: flex; gap: 0.3em; align-items: center; justify-content: center; min-width: 0; transition: opacity 0.15s; print-color-adjust: exact }
.bar span { overflow: hidden; text-overflow: ellipsis; white-space: nowrap }
.bar :global(svg) { flex: none; width: 1.1em; height: 1.1em }

.ready, .cleaning, .workshop {
  --line: oklch(0.64 0.15 var(--hue) / 0.6);
  background: linear-gradient(var(--line), var(--line)) center / 100% 2px no-repeat;
  color: light-dark(oklch(0.48 0.13 var(--hue)), oklch(0.8 0.1 var(--hue)));
}

.ready span { padding-inline: 0.4em; border-radius: 4px; background: var(--card) }
.cleaning { background: oklch(0.64 0.15 var(--hue) / 0.16); border-radius: 0 6px 6px 0; margin-block: 2px }
.workshop { background: repeating-linear-gradient(135deg, var(--secondary) 0 5px, var(--accent) 5px 10px); border-radius: 6px }

.van { margin-inline: 1px; border-radius: 6px; background: var(--foreground); color: var(--background) }

/* It straddles the start of its day, so that the day's own bar still shows. */
.correction {
  grid-column: calc(var(--start) + 2);
  place-self: center start;
  display: grid;
  padding: 2px;
  translate: -50%;
  border-radius: 50%;
  background: var(--primary);
  color: var(--primary-foreground);
  print-color-adjust: exact;
}

.correction :global(svg) { width: 1em; height: 1em }

.ride {
  justify-content: start;
  padding-inline: 0.5em;
  border-radius: 6px;
  background: linear-gradient(to right in oklab, oklch(0.54 0.11 var(--from)), oklch(0.54 0.11 var(--to)));
  color: white;
  font-weight: 600;
  text-decoration: none;
}

.is-tracing .bar:not(.is-traced, .is-downstream) { opacity: 0.2 }
.is-traced { box-shadow: 0 0 0 2px var(--foreground) }

@media print {
  .chart { max-height: none }
  .lane { min-width: 0 }
}

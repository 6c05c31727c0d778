@import "stet/look";

@palette { color: #e2590b; gray: warm }

:root {
  --radius: 10px;
  --font-heading: "Iowan Old Style", Charter, "Bitstream Charter", Georgia, serif;
}

.two-lines { display: grid; line-height: 1.35 }
.two-lines small { color: var(--muted-foreground) }

.route, .depot-name { white-space: nowrap }

.depot-name::before {
  content: "";
  display: inline-block;
  width: 0.6em;
  height: 0.6em;
  margin-inline-end: 0.35em;
  border-radius: 50%;
  background: oklch(0.64 0.15 var(--hue));
  print-color-adjust: exact;
}

/* A bike's number, like the plate on its frame. */
.plate {
  padding: 0.1em 0.45em;
  border-radius: 5px;
  background: #f7c948;
  color: #241c05;
  font-weight: 700;
  font-variant-numeric: tabular-nums;
  white-space: nowrap;
  print-color-adjust: exact;
}

.supply { display: inline-flex; gap: 0.45em; align-items: center }
.supply svg { flex: none }

/* The look cuts a list's second line short, and these lines have figures at their ends. */
.list small { white-space: normal }

.pair { display: grid; grid-template-columns: repeat(2, minmax(0, 1fr)); gap: 1rem; align-items: start }

input:is(:invalid, [aria-invalid="true"]), .input:has(:invalid, [aria-invalid="true"]) { border-color: var(--destructive) }

dialog.wide { width: min(46rem, 100% - 2rem); max-width: none }
h2[tabindex="-1"] { outline: none }

svg.map {
  --sea: light-dark(#cfe4ec, #16262f);
  display: block;
  width: 100%;
  border-radius: calc(var(--radius) * 1.5);
  background: var(--sea);
}

@media print {
  .screen-only { display: none }
}

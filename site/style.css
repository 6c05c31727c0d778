@import "stet/look";

@palette { color: #e2590b; gray: warm }

:root {
  --radius: 10px;
  --font-heading: "Iowan Old Style", Charter, "Bitstream Charter", Georgia, serif;
}

.two-lines { display: grid; line-height: 1.35 }
.two-lines small { color: var(--muted-foreground) }

.route, .depot-name { white-space: nowrap }

.depot-name::before {
  content: "";
  display: inline-block;
  width: 0.6em;
  height: 0.6em;
  margin-inline-end: 0.35em;
  border-radius: 50%;
  background: oklch(0.64 0.15 var(--hue));
  print-color-adjust: exact;
}

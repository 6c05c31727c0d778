path { fill: none; stroke-linecap: round }
text { text-anchor: middle; dominant-baseline: central }

.tour { stroke: var(--muted-foreground); stroke-width: 0.8; stroke-dasharray: 0.1 2.2 }
.ridden { stroke: var(--primary); stroke-width: 1.4; opacity: 0.7; transition: d 0.6s }
.van-road { stroke: var(--foreground); stroke-width: 1; stroke-dasharray: 3 3 }

/* The halo keeps a name readable where it crosses a line. */
.name { fill: var(--foreground); stroke: light-dark(#fbfaf0, #30352c); stroke-width: 2; paint-order: stroke; stroke-linejoin: round }

.depot circle { fill: oklch(0.55 0.14 var(--hue)); stroke: var(--card); stroke-width: 1.2 }
.depot .count { fill: white; font-size: 7.5px; font-weight: 700 }
.depot .name { font-weight: 700 }

.party { transition: translate 0.6s }
.party a { color: var(--primary-text); text-decoration: none }
.party circle { fill: var(--card); stroke: var(--primary); stroke-width: 1 }
.party .name { fill: var(--primary-text) }
.party:hover circle { fill: var(--selected) }

.van { color: var(--background) }
.van rect { fill: var(--foreground) }
.van text { fill: currentColor; font-size: 7px; font-weight: 700 }

@media (prefers-reduced-motion) {
  .ridden, .party { transition: none }
}

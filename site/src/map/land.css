.neighbors { fill: light-dark(#eeeae1, #211f1c) }
.country { fill: light-dark(#fbfaf0, #30352c); stroke: light-dark(#b4c4b4, #4d5a4c); stroke-width: 0.6; stroke-linejoin: round }
.lake { fill: var(--sea); stroke: light-dark(#b4c4b4, #4d5a4c); stroke-width: 0.4 }
.rivers { fill: none; stroke: var(--sea); stroke-width: 1.3; stroke-linejoin: round; stroke-linecap: round }
text { fill: light-dark(#6f97ab, #517489); font: italic 9px var(--font-heading); letter-spacing: 1.5px }

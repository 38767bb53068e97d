.shadow { fill: #2b1633; opacity: 0.14 }
.underside { fill: color-mix(in srgb, var(--shaded-stone) 78%, #3a2220) }
.top { fill: var(--turf); stroke: #2b163330 }
.crag { fill: #383343; stroke: #383343; stroke-width: 2.5; stroke-linejoin: round }
.glint { fill: #6f6a7e }
.ledge { transition: opacity 500ms }
.missed { opacity: 0.4 }

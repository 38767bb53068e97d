.zenith { stop-color: var(--zenith) }
.horizon { stop-color: var(--horizon) }
.peaks { stop-color: var(--peaks) }
.lit-stone { stop-color: var(--lit-stone) }
.shaded-stone { stop-color: var(--shaded-stone) }

.stars { stroke: #fff; stroke-width: 2.2; stroke-linecap: round; opacity: var(--starlight, 0) }
.sun, .halo { fill: #fff7dc }
.halo { opacity: 0.25 }
.cloud { fill: #fff; opacity: calc(0.8 - 0.65 * var(--starlight, 0)) }
.foothills { fill: color-mix(in srgb, var(--peaks) 70%, var(--pine)) }
.pine { fill: var(--pine) }
.shade { fill: #2b1633; opacity: 0.06 }
.light { fill: #fff; opacity: 0.08 }
.turf { stroke: var(--turf); stroke-width: 8; stroke-linecap: round }
.meadow { fill: var(--meadow) }
.waterfall, .river { fill: var(--water) }
.spray { fill: none; stroke: #fff; stroke-width: 2; stroke-dasharray: 30 50; opacity: 0.6 }
.wall { fill: color-mix(in srgb, #fbe9c6 75%, var(--shaded-stone)) }
.roof { fill: #a8432f }
.panes { fill: var(--panes, #4a4048) }

@media (prefers-reduced-motion: no-preference) {
  .spray { animation: fall 900ms linear infinite }
  .cloud { animation: drift 40s ease-in-out infinite alternate }
}

@keyframes fall { to { stroke-dashoffset: -80 } }
@keyframes drift { to { translate: 140px 0 } }

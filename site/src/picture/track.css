path { fill: none; stroke-linejoin: round }
.girder { stroke: var(--girder); stroke-width: 33; stroke-linecap: round }
.sleepers { stroke: #a06a3c; stroke-width: 6; stroke-dasharray: 6 4 }
.rail { stroke: #e9edf0; stroke-width: 2.5; stroke-linecap: round }
.buffer { stroke: var(--signal-red); stroke-width: 4; stroke-linecap: round }

.plate circle { fill: var(--cream) }
.plate.shared circle { fill: var(--brass) }
.plate text { fill: var(--ink); font: 700 19px var(--font-sans); text-anchor: middle }

@media (prefers-reduced-motion: no-preference) {
  .girder { animation: extend 400ms linear }
  .rails { animation: appear 550ms ease-in }
  .plate g { animation: pop 200ms ease-out backwards }
}

@keyframes extend { from { stroke-dasharray: 0 2 } to { stroke-dasharray: 1 2 } }
@keyframes appear { 0%, 60% { opacity: 0 } }
@keyframes pop { from { scale: 0 } 70% { scale: 1.2 } }

.dead-end path { stroke: var(--ink); stroke-width: 4 }
.dead-end rect { fill: var(--signal-red); stroke: var(--cream); stroke-width: 2 }
.dead-end text { fill: var(--cream); font: 700 15px var(--font-sans); text-anchor: middle }

.firework { fill: none; stroke-dasharray: 0.2 0.8; opacity: 0 }

@media (prefers-reduced-motion: no-preference) {
  .dead-end { animation: appear 200ms 450ms backwards }
  .firework { animation: burst 1.5s ease-out 2 }
}

@keyframes appear { from { opacity: 0 } }
@keyframes burst { from { scale: 0; opacity: 1 } 60% { opacity: 1 } }

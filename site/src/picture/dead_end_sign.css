.dead-end path { stroke: var(--ink); stroke-width: 4 }
.dead-end rect { fill: var(--signal-red); stroke: var(--cream); stroke-width: 2 }
.dead-end text { fill: var(--cream); font: 700 15px var(--font-sans); text-anchor: middle }

@media (prefers-reduced-motion: no-preference) {
  .dead-end { animation: appear 200ms 450ms backwards }
}

@keyframes appear { from { opacity: 0 } }

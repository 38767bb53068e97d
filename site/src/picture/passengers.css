.platform { fill: none; stroke: #7a4d28; stroke-width: 4; stroke-linecap: round }
.trunk { fill: #a06a3c; stroke: #4d2f17; stroke-width: 2; stroke-linejoin: round }
.legs { stroke: var(--ink); stroke-width: 3 }
.coat, .head { stroke: #fff; stroke-width: 2; stroke-linejoin: round; paint-order: stroke }
.scarf { fill: none; stroke: var(--brass); stroke-width: 3; stroke-linecap: round }
.hat { fill: var(--ink) }

@media (prefers-reduced-motion: no-preference) {
  .cheering .person { animation: hop 280ms ease-out 12 alternate }
}

@keyframes hop { to { translate: 0 -6px } }

.firework { fill: none; stroke-dasharray: 0.2 0.8; opacity: 0 }

@media (prefers-reduced-motion: no-preference) {
  .firework { animation: burst 1.5s ease-out 2 }
}

@keyframes burst { from { scale: 0; opacity: 1 } 60% { opacity: 1 } }

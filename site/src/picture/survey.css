text { fill: var(--ink); font: 700 14px var(--font-sans); text-anchor: middle }

.chalk { fill: none; stroke: #fff; stroke-width: 3; stroke-dasharray: 1 7; stroke-linecap: round }
.peg circle { fill: #fff; stroke: var(--girder); stroke-width: 2.5 }

.outline circle { fill: #e6f6e4; stroke: var(--girder); stroke-width: 2; stroke-dasharray: 5 3 }
.outline text { fill: var(--girder); font-size: 19px }
.blocked circle { fill: #ffe9e2; stroke: var(--signal-red) }
.blocked text { fill: var(--signal-red) }
.cross circle { fill: var(--signal-red); stroke: #fff; stroke-dasharray: none }
.cross path { stroke: #fff; stroke-width: 3; stroke-linecap: round }

/* The cliff is drawn small here, so the marks grow to be as legible as the lengths on the words. */
@media (width < 36rem) or (height < 32rem) { /* phone */
  .peg circle { scale: 1.7; stroke-width: 1.8 }
  .peg text { font-size: 28px }
}

path { fill: none; stroke-linecap: round }
.legs { stroke: #7a4d28; stroke-width: 4 }
.bed { stroke: #7a4d28; stroke-width: 8; translate: 0 4px }
.metal { stroke: #e9edf0; stroke-width: 2.5; translate: 0 1px }
.vacancy { fill: #ffffff55; stroke: var(--ink); stroke-width: 2.5; stroke-dasharray: 7 5 }

.board rect { fill: var(--cream); stroke: var(--ink); stroke-width: 2 }
.board text { fill: var(--ink); font: 700 15px var(--font-sans); text-anchor: middle }
.spare .board rect { fill: var(--girder); stroke: var(--cream) }
.spare .board text { fill: var(--cream) }

/* The cliff is drawn small here, so the board grows, as the length marks do. */
@media (width < 36rem) or (height < 32rem) { /* phone */
  .board > * { scale: 1.5 }
}

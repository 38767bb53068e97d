.paint { fill: #d5402c; stroke: #6d1c13; stroke-linejoin: round }
.iron { fill: #26232b }
.brass { fill: var(--brass) }
.glass { fill: #fff0b8 }
.chassis { stroke: #26232b; stroke-width: 4 }
.lining { stroke: var(--brass); stroke-width: 1.4 }
.puff { fill: #fff }

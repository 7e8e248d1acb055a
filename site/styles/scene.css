/* The picture of the staircase. */
.scene { position: absolute; inset: 0; overflow: hidden; user-select: none }
.scene > svg { display: block; width: 100%; height: 100% }
.scene text { text-anchor: middle }

.star { fill: #fff }
.far-hills { fill: #6a3f7c }
.near-hills { fill: #43306a }
.lawn { fill: #272252 }

.side { fill: #ded2ea }
.riser { fill: #9d8ec0 }
.tread { fill: var(--crowd) }
.color-none .tread { fill: #f6effa }
.plaque { fill: #2b2557; stroke: var(--crowd); stroke-width: 6 }
.step-number { fill: var(--crowd); font-size: 30px; font-weight: 700 }
.step-number.long { font-size: 24px }
.met .plaque { fill: var(--crowd); stroke: var(--ink); stroke-width: 2 }
.met .step-number { fill: var(--ink) }
.color-none .plaque { fill: none; stroke: none }
.color-none .step-number { fill: #5b5187 }
.wanted { fill: #5b5187 }

.cloth { fill: var(--crowd); stroke: #1a1640; stroke-width: 2; stroke-linejoin: round }
.badge-mark { fill: #1a1640; opacity: 0.6 }
.legs, .eyes { fill: none; stroke: #1a1640; stroke-linecap: round; stroke-linejoin: round }
.legs { stroke: #e9e2f7; stroke-width: 5 }
.eyes { stroke-width: 3.2 }
.outline { fill: var(--crowd); fill-opacity: 0.12; stroke: var(--crowd); stroke-width: 2.5; stroke-dasharray: 6 6 }
.skin-0 { fill: #ffdfc4 }
.skin-1 { fill: #c68a5e }
.skin-2 { fill: #f0be94 }
.skin-3 { fill: #99633f }
.skin-4 { fill: #e0a878 }

.ticket { fill: var(--crowd); font-size: 26px; font-weight: 600 }
.queue-tail { fill: var(--crowd); opacity: 0.6; mask: repeating-linear-gradient(90deg, #000 0 3px, #0000 0 5px) }
.arrow { animation: appear 0.25s }
.shaft { fill: none; stroke: var(--crowd); stroke-width: 1.6; opacity: 0.85 }
.head { fill: var(--crowd) }
.arrow.at-fault { --crowd: var(--alarm) }
.at-fault .shaft { stroke-width: 3.5; opacity: 1 }
.scene:has(.at-fault) .arrow:not(.at-fault) { opacity: 0.3 }
@keyframes appear { from { opacity: 0 } }

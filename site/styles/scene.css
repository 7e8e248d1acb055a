/* The picture of the staircase. */
.scene { position: absolute; inset: 0; overflow: hidden; user-select: none }
/* A staircase needs this much room, so a smaller scene crops it. */
.scene > svg { display: block; width: 100%; min-width: 200px; height: 100%; min-height: 200px; touch-action: pan-y; cursor: grab }
.scene > svg:active { cursor: grabbing }
/* Without geometricPrecision, every label is set afresh at each frame of a flight. */
.scene text { text-anchor: middle; text-rendering: geometricPrecision }

.star { fill: #fff }
.glow { pointer-events: none }
.far-hills { fill: #6a3f7c }
.near-hills { fill: #43306a }
.lawn { fill: #272252 }
.cloud { fill: #c9a6e8; opacity: 0.35 }
.moon { fill: #d9d5ee }
.crater { fill: #b9b3d9 }
.planet { fill: #d99a78 }
.band { fill: none; stroke: #b9735f; stroke-width: 7 }
.ring { fill: none; stroke: #f2d9b0; stroke-width: 9 }

.side { fill: #ded2ea }
.riser { fill: #9d8ec0 }
.tread { fill: var(--crowd) }
.color-none .tread { fill: #f6effa }
.plaque { fill: #2b2557; stroke: var(--crowd); stroke-width: 6 }
.step-number { fill: var(--crowd); font-size: 30px; font-weight: 700 }
.step-number.long { font-size: 24px }
.met .plaque { fill: var(--crowd); stroke: var(--ink); stroke-width: 2 }
.met .step-number { fill: var(--ink) }
.color-none .plaque { fill: none; stroke: none }
.color-none .step-number { fill: #5b5187 }
.wanted { fill: #5b5187 }

.cloth { fill: var(--crowd); stroke: #1a1640; stroke-width: 2; stroke-linejoin: round }
.badge-mark { fill: #1a1640; opacity: 0.6 }
.legs, .eyes { fill: none; stroke: #1a1640; stroke-linecap: round; stroke-linejoin: round }
.legs { stroke: #e9e2f7; stroke-width: 5 }
.eyes { stroke-width: 3.2 }
.outline { fill: var(--crowd); fill-opacity: 0.12; stroke: var(--crowd); stroke-width: 2.5; stroke-dasharray: 6 6 }
.skin-0 { fill: #ffdfc4 }
.skin-1 { fill: #c68a5e }
.skin-2 { fill: #f0be94 }
.skin-3 { fill: #99633f }
.skin-4 { fill: #e0a878 }

.ticket { fill: var(--crowd); font-size: 32px; font-weight: 600 }
.queue-tail { fill: var(--crowd); opacity: 0.6; mask: repeating-linear-gradient(90deg, #000 0 3px, #0000 0 5px) }
.arrow { animation: appear 0.25s }
.shaft { fill: none; stroke: var(--crowd); stroke-width: 1.6; opacity: 0.85 }
.head { fill: var(--crowd) }
.arrow.at-fault { --crowd: var(--alarm) }
.at-fault .shaft { stroke-width: 3.5; opacity: 1 }
.scene:has(.at-fault) .arrow:not(.at-fault) { opacity: 0.3 }
@keyframes appear { from { opacity: 0 } }

/* The flag itself is the pole, and the sign sits on top of it. */
.flag { position: absolute; z-index: 2; height: 1.1rem; border-left: 2px solid var(--sign); translate: -1px -100%; pointer-events: none; animation: appear 0.3s; --sign: var(--paper) }
.flag.clash { --sign: var(--alarm) }
.flag span {
  position: absolute; bottom: 100%; width: max-content; padding: 0.3rem 0.65rem; border-radius: 0.5rem;
  background: var(--sign); color: var(--ink); font-size: 0.8rem; line-height: 1.25; text-align: center;
}
.flag b { display: block; font-size: 1rem }

.lift { position: absolute; right: 1.75rem; top: 32%; display: grid; gap: 0.25rem; width: 8.5rem }
.game .lift :is(button, input) { min-height: 1.8rem; height: 1.8rem; padding-block: 0; font-size: 0.8rem; background: #14122eb3; border: 1px solid #ffffff30 }
.lift form { position: relative; display: flex; flex-direction: row; gap: 0.25rem }
.lift input { width: 0; min-width: calc(7.5ch + 1rem); flex: 1; padding-inline: 0.5rem }
.lift form button { padding-inline: 0.45rem }
.game .lift [role=alert] { position: absolute; z-index: 2; top: 2.1rem; right: 0; width: 10rem; padding: 0.3rem 0.5rem; border-radius: 0.4rem; background: var(--alarm); color: var(--ink); font-size: 0.8rem }

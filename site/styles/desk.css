/* The notice under the picture, and the panels on each side of the cards. */
.notice {
  display: flex; align-items: center; justify-content: center; gap: 0.25rem 0.75rem;
  min-height: 2.9rem; padding: 0.35rem 1.75rem;
  background: var(--panel); border-block: 1px solid var(--edge); color: var(--faint); font-size: 0.95rem;
  transition: background 0.2s;
}
.notice button { flex: none; min-height: 1.8rem; padding: 0 0.6rem; font-size: 0.8rem }
.notice strong { color: var(--paper) }
.notice.refused { background: #56203a; border-color: var(--alarm); color: #ffdcd5 }
.notice.solved { background: #17473f; border-color: #55dfae; color: #d3f7ea }

.desk {
  display: grid; grid-template: "chart hand logbook" / 18rem minmax(0, 1fr) 15.5rem; gap: 1.5rem;
  width: 100%; max-width: 96rem; min-height: 15.25rem; margin-inline: auto; padding: 0.9rem 1.75rem 1.1rem;
}
.desk h3, .desk legend {
  font: 600 0.72rem/1.5rem var(--font-sans); letter-spacing: 0.12em; text-transform: uppercase; color: var(--faint);
}
.aside { font-size: 0.875rem; color: var(--faint) }

.chart { grid-area: chart; display: flex; flex-direction: column; gap: 3px }
.strip { display: grid; grid-template-columns: 2.2rem repeat(12, minmax(0, 1fr)) 0.8rem; gap: 2px; align-items: center; font-size: 0.8rem }
.ruler { font-size: 0.68rem; color: var(--faint) }
.strip + .ruler, .game .repeats { margin-top: 0.3rem }
.ruler span + span { text-align: center }
.seat { width: 100%; height: auto; border-radius: 4px; background: var(--crowd) }
.seat.color-none { background: none; box-shadow: inset 0 0 0 1px #5b5590 }
.crowds { max-height: 7rem; margin: 0.6rem 0 0; padding: 0; overflow: auto; list-style: none; font-size: 0.85rem }
.crowds li { display: flex; gap: 0.4rem; align-items: baseline; margin: 0; padding-block: 0.15rem; border-top: 1px solid #ffffff14 }
.crowds b { flex: none; width: 2.2rem; color: var(--crowd) }
.crowds i { margin-left: auto; font-family: var(--font-heading); font-size: 1rem; line-height: 1.2; color: var(--faint); text-align: right }

.applause { grid-area: hand; display: grid; place-content: center; justify-items: center; gap: 0.5rem; text-align: center }
.applause h2 { font: 1.6rem/1.2 var(--font-heading) }
.applause .stars { font-size: 2.4rem }
.applause .earned { animation: pop 0.5s both }
.applause .earned:nth-child(2) { animation-delay: 0.2s }
.applause .earned:nth-child(3) { animation-delay: 0.4s }
.choices { display: flex; flex-wrap: wrap; justify-content: center; align-items: center; gap: 0.6rem; margin-top: 0.4rem }
.stars, .stars span { display: inline-flex; gap: 0.15em; color: #6a639f }
.stars svg { width: 1em; height: 1em }
.stars .earned { color: #ffc53d }
.stars .earned svg { fill: currentColor }
@keyframes pop { from { scale: 0; rotate: -60deg } 70% { scale: 1.25 } }

.logbook { grid-area: logbook; display: flex; flex-direction: column; gap: 0.5rem }
.logbook header { display: flex; justify-content: space-between; align-items: baseline }
.tally { color: var(--lamp); font-weight: 600 }
.logbook ol { display: flex; flex-wrap: wrap; gap: 0.35rem; margin: 0; padding: 0; list-style: none }
.logbook li {
  display: flex; align-items: center; margin: 0; padding-left: 0.3rem; border-radius: 0.35rem; border-left: 4px solid var(--crowd);
  background: var(--paper); color: var(--ink); font-size: 0.82rem; font-weight: 600; counter-increment: order;
}
.logbook li::before { content: counter(order); margin-right: 0.2rem; font-weight: 400; color: #6a6391 }
.strike {
  display: grid; place-items: center; flex: none; width: max(1.5rem, 24px); height: max(1.5rem, 24px);
  border-radius: 0.35rem; color: #6a6391;
}
.strike:focus-visible { outline: 2px solid #6a4dff; outline-offset: -3px }
@media (hover: hover) { .strike:hover { background: var(--alarm); color: var(--ink) } }
.tools { display: flex; gap: 0.4rem; margin-top: auto }

button:where(:not(.lamp, .plain)) { background: #ffffff14; border-color: #ffffff24; color: var(--paper) }
.game button:not(.lamp, .plain):hover:enabled { background: #ffffff2b }
button.lamp { background: var(--lamp); border-color: transparent; color: var(--ink); font-weight: 700; min-height: 2.6rem; padding-inline: 1.1rem }
button.lamp:hover:enabled { background: #fff0cc }
button.lamp:disabled { background: var(--edge); color: var(--faint) }

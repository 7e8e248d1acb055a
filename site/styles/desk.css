/* The notice under the picture, and the panels on each side of the cards. */
.notice {
  display: flex; align-items: center; justify-content: center; gap: 0.25rem 0.75rem;
  min-height: 2.9rem; padding: 0.35rem 1.75rem;
  background: var(--panel); border-block: 1px solid var(--edge); color: var(--faint);
  transition: background 0.2s;
}
.notice strong { color: var(--paper) }
.notice.refused { background: #56203a; border-color: var(--alarm); color: #ffdcd5 }

.desk {
  display: grid; grid-template: "pattern hand logbook" / 18rem minmax(0, 1fr) 15.5rem; gap: 1.5rem;
  width: 100%; max-width: 96rem; min-height: 15.25rem; margin-inline: auto; padding: 0.9rem 1.75rem 1.1rem;
}
.desk h3, .desk legend {
  font: 600 0.72rem/1.5rem var(--font-sans); letter-spacing: 0.12em; text-transform: uppercase; color: var(--faint);
}
.aside { font-size: 0.875rem; color: var(--faint) }

.logbook { grid-area: logbook; display: flex; flex-direction: column; gap: 0.5rem }
.logbook header { display: flex; justify-content: space-between; align-items: baseline }
.tally { color: var(--lamp); font-weight: 600 }
.logbook ol { display: flex; flex-wrap: wrap; gap: 0.35rem; margin: 0; padding: 0; list-style: none }
.logbook li {
  margin: 0; padding: 0.1rem 0.5rem; border-radius: 0.35rem; border-left: 4px solid var(--crowd);
  background: var(--paper); color: var(--ink); font-size: 0.82rem; font-weight: 600; counter-increment: order;
}
.logbook li::before { content: counter(order) " "; font-weight: 400; color: #6a6391 }
.tools { display: flex; gap: 0.4rem; margin-top: auto }

.game button:not(.lamp, .plain) { background: #ffffff14; border-color: #ffffff24; color: var(--paper) }
.game button:not(.lamp, .plain):hover:enabled { background: #ffffff2b }
button.lamp { background: var(--lamp); border-color: transparent; color: var(--ink); font-weight: 700; min-height: 2.6rem; padding-inline: 1.1rem }
button.lamp:hover:enabled { background: #fff0cc }
button.lamp:disabled { background: var(--edge); color: var(--faint) }

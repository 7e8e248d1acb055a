/* The hand of cards, and the sentence that they make. */
.hand { grid-area: hand; display: flex; flex-direction: column; gap: 0.9rem; justify-content: space-between; max-width: none }
.suits { display: flex; flex-wrap: wrap; justify-content: center; gap: 0.2rem 1.4rem }
.suits fieldset { min-width: 0; display: flex; flex-flow: row wrap; gap: 0.5rem; margin: 0; padding: 0; border: 0 }
.suits legend { margin-bottom: 0.65rem; padding: 0 }

.order-card {
  position: relative; display: grid; grid-template: 1fr 2rem / 1fr; place-items: center; gap: 0;
  width: 4.4rem; height: 6.6rem; margin: 0; padding: 0.5rem 0.3rem 0.35rem;
  border-radius: 0.6rem; background: var(--paper); color: var(--ink);
  outline: 1px solid #231d4530; outline-offset: -4px; box-shadow: 0 3px 8px #0007;
  transition: translate 0.15s, rotate 0.15s, box-shadow 0.15s;
}
.suit-move { background: #ded6ff }
.order-card input { position: absolute; inset: 0; z-index: 1; width: 100%; height: 100%; margin: 0; opacity: 0; cursor: pointer }
.order-card:hover { translate: 0 -3px }
/* A lifted card still covers the place that it left, so that it stays under the pointer. */
.order-card:hover::after { content: ""; position: absolute; inset: 0 0 -3px }
.order-card:has(:checked) { translate: 0 -7px; rotate: -2deg; box-shadow: 0 0 0 2px var(--night), 0 0 0 5px var(--lamp), 0 8px 22px #ffd27a66 }
.order-card:has(:focus-visible) { outline: 3px solid #6a4dff }
.suits fieldset:has(:checked) .order-card:not(:has(:checked), :hover) { opacity: 0.85 }

.face { display: grid; place-items: center; font: 700 1.5rem/1 var(--font-heading); white-space: nowrap }
.face svg { width: 2.9rem; height: 3.5rem }
.face small { font-size: 1.1rem; color: inherit; font-weight: inherit }
.face .legs { stroke: var(--ink) }
.name { font-size: 0.76rem; font-weight: 600; line-height: 1.1; text-align: center }

.large .order-card { width: 3.95rem; height: 3.7rem; padding: 0.2rem 0.3rem; outline-offset: -3px; grid-template-rows: 1fr 1.6rem }
.large .face { font-size: 1.2rem }
.large .face svg { height: 1.7rem }
.large .face small { font-size: 0.95rem }
.large .name { font-size: 0.7rem }
.large legend { margin-bottom: 0.2rem }
.large fieldset { width: 39.55rem; max-width: 100% }

.announcement {
  display: flex; align-items: center; justify-content: space-between; gap: 0.5rem 1rem;
  width: 100%; max-width: 42rem; margin-inline: auto; padding: 0.5rem 0.5rem 0.5rem 1rem;
  border: 1px solid var(--edge); border-radius: 0.8rem; background: var(--panel);
}
.announcement button { flex: none }
.sentence { font: 1.15rem/1.2 var(--font-heading) }
.sentence i { color: var(--faint) }

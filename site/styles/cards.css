/* The hand of cards, and the sentence that they make. */
.hand { grid-area: hand; display: flex; flex-direction: column; gap: 0.9rem; justify-content: space-between; max-width: none }
.suits { display: flex; flex-wrap: wrap; justify-content: center; gap: 0.2rem 1.4rem }
.suits fieldset { min-width: 0; display: flex; flex-flow: row wrap; gap: 0.5rem; margin: 0; padding: 0; border: 0 }
.suits legend { margin-bottom: 0.65rem; padding: 0 }

/* Each of a card's sizes is a pair: the small card's, and then the full card's times --is-full. A
   large hand sets that to 0, and so do the layouts that have small cards. */
.order-card {
  --is-full: 1; --height: 6.6rem; --top: 0.5rem; --bottom: 0.35rem; --name-row: 2rem; --figure: 3.5rem;
  width: max(3.95rem, var(--is-full) * 4.4rem);
  height: max(3.7rem, var(--is-full) * var(--height));
  padding: max(0.2rem, var(--is-full) * var(--top)) 0.3rem max(0.2rem, var(--is-full) * var(--bottom));
  grid-template: 1fr max(1.6rem, var(--is-full) * var(--name-row)) / 1fr;
  outline-offset: min(-3px, var(--is-full) * -4px);
}
.face svg { width: 2.9rem; height: max(1.7rem, var(--is-full) * var(--figure)) }
.face small { font-size: max(0.95rem, var(--is-full) * 1.1rem) }
.name { font-size: max(0.7rem, var(--is-full) * 0.76rem) }

.order-card {
  position: relative; display: grid; place-items: center; gap: 0; margin: 0;
  border-radius: 0.6rem; background: var(--paper); color: var(--ink);
  outline: 1px solid #231d4530; box-shadow: 0 3px 8px #0007;
  transition: translate 0.15s, rotate 0.15s, box-shadow 0.15s;
}
.suit-move { background: #ded6ff }
.order-card input { position: absolute; inset: 0; z-index: 1; width: 100%; height: 100%; margin: 0; opacity: 0; cursor: pointer }
.order-card:hover { translate: 0 -3px }
/* A lifted card still covers the place that it left, so that it stays under the pointer. */
.order-card:hover::after { content: ""; position: absolute; inset: 0 0 -3px }
.order-card:has(:checked) { translate: 0 -7px; rotate: -2deg; box-shadow: 0 0 0 2px var(--night), 0 0 0 5px var(--lamp), 0 8px 22px #ffd27a66 }
.order-card:has(:focus-visible) { outline: 3px solid #6a4dff }
.suits fieldset:has(:checked) .order-card:not(:has(:checked), :hover) { opacity: 0.85 }

.face { display: grid; place-items: center; font: 700 1.5rem/1 var(--font-heading); white-space: nowrap }
.face small { color: inherit; font-weight: inherit }
.face .legs { stroke: var(--ink) }
.name { font-weight: 600; line-height: 1.1; text-align: center }

.large .order-card { --is-full: 0 }
.large .face { font-size: 1.2rem }
.large legend { margin-bottom: 0.2rem }
.large fieldset { width: 39.55rem; max-width: 100% }

.announcement {
  display: flex; align-items: center; justify-content: space-between; gap: 0.5rem 1rem;
  width: 100%; max-width: 42rem; margin-inline: auto; padding: 0.5rem 0.5rem 0.5rem 1rem;
  border: 1px solid var(--edge); border-radius: 0.8rem; background: var(--panel);
}
.announcement button { flex: none }
.sentence { font: 1.15rem/1.2 var(--font-heading) }
.sentence i { color: var(--faint) }

/* On a narrower screen the cards come first, so that they stay close to the picture. */
@media (width < 78rem) {
  .desk { grid-template: "hand hand" auto "chart logbook" auto / minmax(0, 20rem) minmax(0, 20rem); justify-content: center }
  .applause { min-height: 12rem }
  .toasts { --toasts-inset: 8.5rem 11rem auto auto }
}

/* On a phone there's no sky to spare, so the heading and the lift get rows of their own. The
   same goes for the low windows that fitted.css lays out in two columns. */
@media (width < 50rem), (24rem <= height < 36rem), (width < 78rem) and (24rem <= height < 45rem) {
  .game { grid-template-rows: auto auto 1fr }
  .toasts { --toasts-inset: 7.5rem auto auto 0.9rem; max-width: calc(100vw - 1.8rem) }
  .stage { background: #15163f }
  .heading { position: static; padding: 0.6rem 0.9rem 0.5rem }
  .masthead { gap: 0.35rem }
  .game .masthead h1 { flex: 1; margin-right: 0; font-size: 0.62rem; line-height: 1.2; letter-spacing: 0.08em }
  .game .heading h2 { font-size: 1.6rem; margin-block: 0.1rem }
  .title-row { justify-content: space-between; gap: 0.5rem }
  .story { max-width: none; font-size: 0.9rem }
  .scene { position: relative; height: clamp(15rem, 68vw, 24rem) }

  .lift { position: static; display: flex; flex-flow: row-reverse wrap-reverse; width: auto; padding: 0.3rem 0.5rem; background: #272252 }
  .game .lift > button { flex: 1 0 auto; padding-inline: 0.35rem; font-size: 0.72rem }
  .lift form { order: -1; flex: 1000 }

  .notice { min-height: 3.2rem; padding-inline: 0.9rem; font-size: 0.85rem }
  .notice:has(button + button) { flex-wrap: wrap }
  .desk { grid-template: "hand" "logbook" "chart" / minmax(0, 1fr); align-content: start; gap: 1.1rem; padding: 0.5rem 0.9rem 1.5rem }
  .suits { gap: 0.4rem 1rem }
  .suits legend { margin-bottom: 0.4rem }
  .order-card { height: 4.5rem; padding-block: 0.25rem; grid-template-rows: 1fr 1.6rem }
  .face { font-size: 1.3rem }
  .face svg { height: 2.3rem }
  .sentence { font-size: 1rem }
}

/* On a zoomed phone, or one with large text, what was side by side takes as many rows as it needs. */
@media (width < 20rem) {
  .title-row, .notice, .announcement, .tools, .toast, .sheet header, .made-tools, .score { flex-wrap: wrap }
  .announcement { justify-content: center; padding: 0.5rem }
  .game button.lamp { padding-inline: 0.5rem }
  .game .masthead h1, .game .toast > span { flex-basis: 100% }
  dialog:is(.sheet, .confirm) { padding: 0.75rem }
  .sheet header { gap: 0.25rem 1rem }
}

/* In the smallest windows, a toast in the middle would hide "Copy link", or leave no room to
   scroll a card into. */
@media (width < 20rem), (height <= 20rem) {
  .toasts { --toasts-inset: auto auto 0.5rem 0.9rem }
}

/* A sign over one of the higher steps reaches past the top of a small picture. */
@media (width < 50rem) {
  .scene { overflow: clip visible }
}

@media (prefers-reduced-motion: reduce) {
  .game * { animation: none !important; transition: none !important }
}

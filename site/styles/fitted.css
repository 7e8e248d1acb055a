/* In any window that has room, the page is as high as the window and only the desk scrolls. So the
   stairs, the notice, Undo and the main button are always in sight. A smaller one scrolls the page. */
@media (width >= 22.5rem) and (height >= 40rem), (width >= 50rem) and (height >= 24rem) {
  .game {
    position: relative; height: 100dvh;
    grid-template: "stage" minmax(min(25rem, 100dvh - 21rem), 1fr) "notice" max-content "desk" minmax(0, auto) "bar" var(--bar, 0) / minmax(0, 1fr);
  }
  .desk { overflow-y: auto }

  /* A long list of orders makes the desk scroll, and mustn't take the button with it. */
  .announcement, .choices { position: sticky; bottom: 0 }
  .applause { display: flex; flex-direction: column; align-items: center }
  @media (width >= 78rem) and (height >= 36rem) {
    /* The orders scroll under the tools, and one that gets the focus stops above them. */
    .tools { position: sticky; bottom: 0; background: var(--night); box-shadow: 0 1rem 0 0.25rem var(--night), 0 -0.25rem var(--night) }
    .strike { scroll-margin-bottom: 4rem }
    .applause { position: sticky; top: 0; max-height: 16rem }
  }

  /* Where the cards are above the desk's other panels, Undo and the main button have a bar below
     them all. */
  @media (width < 78rem) or (height < 36rem) {
    .game { --bar: 3.4rem; --bar-margin: max(0.6rem, 50% - 20rem) }
    .desk { min-height: 0 }
    .announcement, .choices {
      position: absolute; inset: 0; grid-area: bar; max-width: none; margin: 0;
      padding: 0 var(--bar-margin) 0 calc(var(--bar-margin) + var(--undo-width, 5.4rem) + 0.5rem);
      border: 0; border-top: 1px solid var(--edge); border-radius: 0; background: var(--panel);
    }
    .choices { flex-wrap: nowrap; justify-content: end }
    .undo {
      position: absolute; inset: 0 auto 0 var(--bar-margin); grid-area: bar;
      width: var(--undo-width, 5.4rem); height: 2.6rem; margin-block: auto; padding-inline: 0;
    }
  }

  /* A phone, held either way, has small cards, so that most levels show them all at once. */
  @media (width < 50rem) or (height < 36rem) or ((width < 78rem) and (height < 45rem)) {
    .desk { gap: 0.25rem }
    .chart { margin-top: 0.85rem }
    .suits { flex-direction: column; gap: 0.5rem; padding-top: 0.25rem }
    .suits fieldset { position: relative; gap: 0.35rem; padding-left: 3.2rem }
    .suits legend { position: absolute; left: 0; top: 1rem; width: 3rem; font-size: 0.65rem; line-height: 1.3 }
    .order-card { width: 3.95rem; height: 3.7rem; padding-block: 0.2rem; outline-offset: -3px }
    .face svg { height: 1.7rem }
    .face small { font-size: 0.95rem }
    .name { font-size: 0.7rem }
    .announcement { gap: 0.5rem }
    .game { --undo-width: 3.2rem }
    .game :is(.announcement, .choices) button { padding-inline: 0.6rem }
    :is(.announcement, .undo) svg { display: none }
    .choices { gap: 0.5rem }
    .sentence { font-size: 0.85rem }
    .applause { min-height: auto; gap: 0.35rem }
    .applause h2 { font-size: 1.2rem }
  }

  @media (width < 50rem) {
    .game { grid-template-rows: max-content max-content minmax(0, 1fr) var(--bar) }
    .scene { max-height: max(13.75rem, 100dvh - 27rem) }
  }

  /* A low window has the picture on the left, and the heading and the desk on the right. */
  @media (height < 36rem) or ((50rem <= width < 78rem) and (height < 45rem)) {
    .game {
      grid-template:
        "scene heading" max-content
        "scene desk" minmax(0, 1fr)
        "lift desk" max-content
        "notice bar" minmax(var(--bar), max-content) / minmax(0, 1fr) 23rem;
    }
    .stage { display: contents }
    .heading { grid-area: heading; padding-block: 0.4rem 0.2rem }
    .game .heading h2 { font-size: 1.35rem }
    .story { font-size: 0.82rem; line-height: 1.3 }
    .scene { grid-area: scene; height: auto }
    .lift { grid-area: lift }
    .notice { grid-area: notice }
    .desk { grid-area: desk; border-top: 1px solid var(--edge) }
  }

  /* A low laptop screen has less sky for the heading and the lift to float in. */
  @media (width >= 78rem) and (36rem <= height < 45rem) {
    .heading { top: 0.5rem }
    .game .heading h2 { font-size: 1.6rem; margin-block: 0 }
    .story { font-size: 0.9rem; line-height: 1.3 }
    .lift { top: 22% }
  }

  /* There, a flag has one line and a short pole, so that it passes under the story. */
  @media (width >= 78rem) and (36rem <= height < 48rem) {
    .flag { height: 0.8rem }
    .flag span { padding-block: 0.2rem }
    .flag b { display: inline }
  }
}

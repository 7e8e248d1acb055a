/* Every size query is in this file. A window gets the first of these layouts that it's large enough
   for. The sizes are in rem, so they grow with the text, and a rem is usually 16 pixels.

   Layout     At least    Parts    What it's like
   laptop     78 by 36    2        The heading floats in the sky, and the desk has three columns.
   tablet     50 by 45    1, 2     The cards are above the other panels, with a bar below them all.
   sideways   50 by 24    1, 2, 3  The picture is beside the desk, which has small cards and a bar.
   phone      22.5 by 40  1, 2, 3  Everything is in one column, with small cards and a bar.
   scrolling  any size    1, 3, 4  The whole page scrolls, and there's no bar.

   The other sheets draw the laptop's page, and the numbered parts below change it. Part 1 is only
   for windows under 78 wide, and a scrolling window only gets part 3 if it's under 50. */

/* 1. With no room for three columns, the cards come first, to stay close to the picture. */
@media (width < 78rem) {
  .desk { grid-template: "hand hand" auto "chart logbook" auto / minmax(0, 20rem) minmax(0, 20rem); justify-content: center }
  .applause { min-height: 12rem }
  .toasts { --toast-place: var(--lower-in-sky) }
}

/* 2. In every layout but scrolling, the page is as high as the window and only the desk scrolls. So
   the stairs, the notice, Undo and the main button are always in sight. */
@media (width >= 22.5rem) and (height >= 40rem), (width >= 50rem) and (height >= 24rem) {
  .game {
    position: relative; height: 100dvh;
    grid-template: "stage" minmax(min(25rem, 100dvh - 21rem), 1fr) "notice" max-content "desk" minmax(0, auto) "bar" var(--bar, 0) / minmax(0, 1fr);
  }
  .desk { overflow-y: auto }

  /* A long list of orders makes the desk scroll, and mustn't take the button with it. */
  .announcement, .choices { position: sticky; bottom: 0 }
  .applause { display: flex; flex-direction: column; align-items: center }

  /* Laptop. */
  @media (width >= 78rem) and (height >= 36rem) {
    /* The orders scroll under the tools, and one that gets the focus stops above them. */
    .tools { position: sticky; bottom: 0; background: var(--night); box-shadow: 0 1rem 0 0.25rem var(--night), 0 -0.25rem var(--night) }
    .strike { scroll-margin-bottom: 4rem }
    .applause { position: sticky; top: 0; max-height: 16rem }

    /* On a low one, a flag has one line and a short pole, so that it passes under the story. */
    @media (height < 48rem) {
      .flag { height: 0.8rem }
      .flag span { padding-block: 0.2rem }
      .flag b { display: inline }
    }

    /* A lower one has less sky for the heading and the lift to float in. */
    @media (height < 45rem) {
      .heading { top: 0.5rem }
      .game .heading h2 { font-size: 1.6rem; margin-block: 0 }
      .story { font-size: 0.9rem; line-height: 1.3 }
      .lift { top: 22% }
    }
  }

  /* Tablet, sideways and phone. The cards are above the desk's other panels, so Undo and the main
     button have a bar below them all. */
  @media not ((width >= 78rem) and (height >= 36rem)) {
    .game { --bar: 3.4rem; --bar-margin: max(0.6rem, 50% - 20rem) }
    .desk { min-height: 0 }
    .announcement, .choices {
      position: absolute; inset: 0; grid-area: bar; max-width: none; margin: 0;
      padding: 0 var(--bar-margin) 0 calc(var(--bar-margin) + var(--undo-width, 5.4rem) + 0.5rem);
      border: 0; border-top: 1px solid var(--edge); border-radius: 0; background: var(--panel);
    }
    .choices { flex-wrap: nowrap; justify-content: end }
    .undo {
      position: absolute; inset: 0 auto 0 var(--bar-margin); grid-area: bar;
      width: var(--undo-width, 5.4rem); height: 2.6rem; margin-block: auto; padding-inline: 0;
    }
  }
}

/* 3. A narrow window has no sky to spare, and nor has a sideways one, which is too low to be a
   laptop or a tablet. So the heading and the lift get rows of their own. */
@media (width < 50rem), (24rem <= height < 36rem), (width < 78rem) and (24rem <= height < 45rem) {
  .game { grid-template-rows: auto auto 1fr }
  .toasts { --toast-place: var(--under-heading); max-width: calc(100vw - 1.8rem) }
  .stage { background: #15163f }
  .heading { position: static; padding: 0.6rem 0.9rem 0.5rem }
  .masthead { gap: 0.35rem }
  .game .masthead h1 { flex: 1; margin-right: 0; font-size: 0.62rem; line-height: 1.2; letter-spacing: 0.08em }
  .game .heading h2 { font-size: 1.6rem; margin-block: 0.1rem }
  .title-row { justify-content: space-between; gap: 0.5rem }
  .story { max-width: none; font-size: 0.9rem }
  .scene { position: relative; height: clamp(15rem, 68vw, 24rem) }

  .lift { position: static; display: flex; flex-flow: row-reverse wrap-reverse; width: auto; padding: 0.3rem 0.5rem; background: #272252 }
  .game .lift > button { flex: 1 0 auto; padding-inline: 0.35rem; font-size: 0.72rem }
  .lift form { order: -1; flex: 1000 }

  .notice { min-height: 3.2rem; padding-inline: 0.9rem; font-size: 0.85rem }
  .notice:has(button + button) { flex-wrap: wrap }
  .desk { grid-template: "hand" "logbook" "chart" / minmax(0, 1fr); align-content: start; gap: 1.1rem; padding: 0.5rem 0.9rem 1.5rem }
  .suits { gap: 0.4rem 1rem }
  .suits legend { margin-bottom: 0.4rem }
  .order-card { --height: 4.5rem; --top: 0.25rem; --bottom: 0.25rem; --name-row: 1.6rem; --figure: 2.3rem }
  .face { font-size: 1.3rem }
  .sentence { font-size: 1rem }

  /* A sign over one of the higher steps reaches past the top of a narrow picture. */
  @media (width < 50rem) {
    .scene { overflow: clip visible }
  }

  /* Sideways and phone, by part 2's own condition. Their cards are small, so that most levels show
     them all at once. */
  @media (width >= 22.5rem) and (height >= 40rem), (width >= 50rem) and (height >= 24rem) {
    .game { --undo-width: 3.2rem }
    .desk { gap: 0.25rem }
    .chart { margin-top: 0.85rem }
    .suits { flex-direction: column; gap: 0.5rem; padding-top: 0.25rem }
    .suits fieldset { position: relative; gap: 0.35rem; padding-left: 3.2rem }
    .suits legend { position: absolute; left: 0; top: 1rem; width: 3rem; font-size: 0.65rem; line-height: 1.3 }
    .order-card { --is-full: 0 }
    .announcement, .choices { gap: 0.5rem }
    .game :is(.announcement, .choices) button { padding-inline: 0.6rem }
    :is(.announcement, .undo) svg { display: none }
    .sentence { font-size: 0.85rem }
    .applause { min-height: auto; gap: 0.35rem }
    .applause h2 { font-size: 1.2rem }

    /* Phone. */
    @media (width < 50rem) {
      .game { grid-template-rows: max-content max-content minmax(0, 1fr) var(--bar) }
      .scene { max-height: max(13.75rem, 100dvh - 27rem) }
    }

    /* Sideways. The picture is on the left, and the heading and the desk are on the right. */
    @media (width >= 50rem) {
      .game {
        grid-template:
          "scene heading" max-content
          "scene desk" minmax(0, 1fr)
          "lift desk" max-content
          "notice bar" minmax(var(--bar), max-content) / minmax(0, 1fr) 23rem;
      }
      .stage { display: contents }
      .heading { grid-area: heading; padding-block: 0.4rem 0.2rem }
      .game .heading h2 { font-size: 1.35rem }
      .story { font-size: 0.82rem; line-height: 1.3 }
      .scene { grid-area: scene; height: auto }
      .lift { grid-area: lift }
      .notice { grid-area: notice }
      .desk { grid-area: desk; border-top: 1px solid var(--edge) }
    }
  }
}

/* 4. The smallest scrolling windows, such as a zoomed phone's or one with large text. What was side
   by side takes as many rows as it needs. */
@media (width < 20rem) {
  .title-row, .notice, .announcement, .tools, .toast, .sheet header, .made-tools, .score { flex-wrap: wrap }
  .announcement { justify-content: center; padding: 0.5rem }
  .game button.lamp { padding-inline: 0.5rem }
  .game .masthead h1, .game .toast > span { flex-basis: 100% }
  dialog:is(.sheet, .confirm) { padding: 0.75rem }
  .sheet header { gap: 0.25rem 1rem }
}

/* There, a toast in the middle would hide "Copy link", or leave no room to scroll a card into. */
@media (width < 20rem), (height <= 20rem) {
  .toasts { --toast-place: var(--foot-of-window) }
}

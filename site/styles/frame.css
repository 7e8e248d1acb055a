/* The page's layout, and the heading that floats in the sky. */
html, body { background: var(--night); color: var(--paper) }
.game :is(p, h1, h2, h3) { margin: 0 }

.game { display: grid; grid-template: minmax(25rem, 1fr) auto auto / minmax(0, 1fr); min-height: 100dvh }
.stage { position: relative }

.heading { position: absolute; z-index: 1; inset: 1rem auto auto 1.75rem; pointer-events: none }
.heading h1 { font: 600 0.75rem/2rem var(--font-sans); letter-spacing: 0.14em; text-transform: uppercase; color: var(--lamp) }
.game .heading h2 { font-family: var(--font-heading); font-size: 2.25rem; font-weight: 500; line-height: 1.15; margin-block: 0.2rem 0.35rem }
.story { max-width: 26rem; font-size: 1rem; line-height: 1.4; color: #ddd8f7 }
.masthead { display: flex; flex-wrap: wrap; align-items: center; gap: 0 0.5rem }
.game .masthead h1 { margin-right: 0.5rem }
.title-row { display: flex; align-items: center; gap: 0.75rem }
.title-row button { flex: none; margin-top: 0.2rem }
.heading button { min-height: 1.8rem; padding: 0 0.6rem; font-size: 0.8rem; pointer-events: auto }
.heading h2:focus { outline: none }

/* A made puzzle's name may have no spaces, and letters of any width. */
.heading h2 { max-width: 26rem; max-height: 4.6em; overflow: clip; overflow-clip-margin: 0.15em; overflow-wrap: anywhere; white-space: pre-wrap }
.game .heading h2.long { font-size: 1rem; font-weight: 600 }

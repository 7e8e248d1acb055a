/* The dialogs. */
dialog.sheet { width: min(52rem, 100vw - 1.5rem); max-width: none; background: var(--panel); color: var(--paper); border: 1px solid var(--edge); border-radius: 1rem }
dialog.sheet::backdrop { background: #0a0920b8 }
.sheet header { display: flex; flex-direction: row; align-items: center; gap: 1rem; margin: 0 0 1rem }
.sheet h2 { font: 1.75rem var(--font-heading) }
.game .sheet h2 { margin-right: auto }
dialog.brief { width: min(26rem, 100vw - 1.5rem) }
.brief form [role=alert] { color: var(--alarm) }
.brief textarea { word-break: break-all }
.earned-stars { color: var(--lamp) }

.levels, .made-puzzles { display: grid; grid-template-columns: repeat(auto-fill, minmax(min(10.5rem, 100%), 1fr)); gap: 0.6rem }
.levels .level, .made-puzzles .made {
  display: grid; grid-template-columns: minmax(0, 1fr); gap: 0.5rem; padding: 0.7rem 0.8rem; text-align: left;
  border: 1px solid var(--edge); border-radius: 0.6rem; background: var(--night);
}
.sheet :is(.level, .made):hover { border-color: var(--faint) }
.sheet :is(.level, .made)[aria-current=true] { border-color: var(--lamp) }
.levels .level:last-child { grid-column: 1 / -1 }
.game .sheet h3 { margin-block: 1.25rem 0.6rem; font: 1.3rem var(--font-heading); outline: none }
.made-puzzles { margin: 0; padding: 0; list-style: none }
.made-puzzles li { display: grid; grid-template: 1fr / minmax(0, 1fr); gap: 0.3rem; margin: 0 }
.made-puzzles .made { grid-template-rows: auto 1fr auto; align-items: start; white-space: normal }
.made b { overflow: hidden; overflow-wrap: anywhere; white-space: pre-wrap }
.made-tools { display: flex; gap: 0.3rem; margin-bottom: 0.4rem }
.made-tools button { flex: 1; min-height: 2rem; padding: 0 0.4rem; font-size: 0.8rem }
dialog.confirm { overflow-wrap: anywhere; background: var(--panel); color: var(--paper); border: 1px solid var(--edge) }
.sample { display: grid; grid-template-columns: repeat(10, minmax(0, 1fr)); gap: 2px }
.sample .seat { width: 100%; height: auto }
.score { display: flex; align-items: center; justify-content: space-between; font-size: 0.8rem; color: var(--faint) }

.help { margin-bottom: 1rem; display: flex; flex-wrap: wrap; align-items: start; gap: 1rem 2.5rem }
.help ul { flex: 3 1 20rem; display: grid; gap: 0.9rem; margin: 0; padding: 0; list-style: none; font-size: 1rem; color: #ddd8f7 }
.help b { color: var(--lamp) }
.help dl { flex: 1 1 14rem; margin: 0 }

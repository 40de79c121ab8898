/* The panels that say what the search found. */
.panel { display: grid; gap: .6rem; min-width: 0; padding: .85rem 1rem; border: 1px solid var(--rule); border-radius: var(--radius); background: var(--slip); overflow-wrap: anywhere }
.panel h2 { display: flex; gap: .5rem; align-items: center; margin: 0; font-size: 1.1rem }
.panel p { margin: 0 }
.panel small { color: var(--faint) }
.panel > button { justify-self: start }

.verdict { --tone: var(--faint); gap: .4rem; border-color: color-mix(in oklab, var(--tone) 45%, var(--slip)); background: color-mix(in oklab, var(--tone) 8%, var(--slip)) }
.verdict h2 { margin-bottom: .2rem; color: var(--tone); font-size: 1.45rem }
.verdict-good { --tone: var(--right) }
.verdict-rival { --tone: var(--rival) }
.verdict-bad { --tone: var(--wrong) }

.lexicon { gap: 0; padding: 0; overflow: hidden }
.lexicon > small { padding: .5rem .75rem }
.panel table :is(th, td) { height: auto; padding: .3rem .4rem; background: var(--slip) }
.panel table :is(th, td):first-child { padding-inline-start: .75rem }
.lexicon th:last-child button { flex-direction: row }
.lexicon td:nth-child(2) { color: var(--faint) }
.lexicon :is(th, td):last-child { width: 100%; text-align: start }

.meanings { display: flex; flex-wrap: wrap; gap: 2px; font-size: .75rem }
.meaning { padding: 0 .35rem; border-radius: 4px; background: var(--desk); color: var(--faint); line-height: 1.6 }
.meaning-fold { color: var(--faint); font-size: .8rem; font-style: italic }
.meaning-fold:hover { color: var(--thread); text-decoration: underline }
.meaning:hover { color: var(--foreground); box-shadow: 0 0 0 1px var(--thread) }
.meaning.only { color: var(--foreground); font-size: .85rem; font-weight: 600 }
.meaning[aria-pressed="true"] { background: var(--thread); color: var(--slip) }

.panel > header { display: flex; gap: .25rem; align-items: center }
.panel > header h2 { flex: 1 }
.rival table :is(th, td):first-child { padding-inline-start: 0 }
.orders { display: grid; grid-template-columns: auto 1fr; gap: .1rem .6rem; margin: 0; font-size: .85rem }
.orders dd { margin: 0 }
.rival .moved { color: var(--faint); font-size: .85rem }
.rival .choice { --gap: 1rem; font-size: .85rem }
.workbench .ours { color: var(--thread); font-weight: 600 }
.workbench .theirs { color: var(--rival); font-weight: 600 }

.suggestion form { display: grid; gap: .45rem }
.suggestion form > button { justify-self: start }
.suggestion .effect { font-size: .9rem }
.specimen { display: flex; flex-wrap: wrap; gap: .4rem .75rem; align-items: center; padding: .5rem .6rem; border: 1px dashed var(--faint); border-radius: 6px }
.specimen input { flex: 1 1 8rem; width: auto; min-width: 0 }

/* The panels that say what the search found. */
.panel { display: grid; gap: .6rem; min-width: 0; padding: .85rem 1rem; border: 1px solid var(--rule); border-radius: var(--radius); background: var(--slip); overflow-wrap: anywhere }
.panel h2 { display: flex; gap: .5rem; align-items: center; margin: 0; font-size: 1.1rem }
.panel p { margin: 0 }
.panel small { color: var(--faint) }
.panel > button { justify-self: start }

.verdict { --tone: var(--faint); gap: .4rem; border-color: color-mix(in oklab, var(--tone) 45%, var(--slip)); background: color-mix(in oklab, var(--tone) 8%, var(--slip)) }
.verdict h2 { margin-bottom: .2rem; color: var(--tone); font-size: 1.45rem }
.verdict-good { --tone: var(--right) }
.verdict-rival { --tone: var(--rival) }
.verdict-bad { --tone: var(--wrong) }

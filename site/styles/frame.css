/* The masthead, and where the parts of the page go. */
.workbench { max-width: 92rem; margin-inline: auto; padding: 1rem 1.5rem 3rem }

.masthead { display: flex; flex-wrap: wrap; gap: .5rem 1.5rem; align-items: center; justify-content: space-between; margin-bottom: 1rem }
.masthead h1 { font-size: 1.6rem; font-weight: 600; letter-spacing: -.01em }
.masthead p { margin: 0; color: var(--faint) }

.desk { display: grid; grid-template-columns: minmax(0, 1fr) 21.5rem; gap: 1.25rem; align-items: start }
.stage-bar { display: flex; flex-wrap: wrap; gap: .25rem 1.25rem; align-items: center; border-bottom: 1px solid var(--rule) }
.stage-bar h2 { margin: 0; max-width: 16rem; overflow: hidden; font: italic 600 1.25rem var(--font-heading); text-overflow: ellipsis; white-space: nowrap }
.stage-bar [role="tablist"] { flex: 1 0 auto; margin: 0; border: 0; box-shadow: none }
.stages [role="tabpanel"] { margin: 0; padding: 0 }
.pairing { display: grid; grid-template-columns: minmax(0, 1fr) 19rem; gap: 1.25rem; align-items: start }
.pairing .lexicon { margin-top: .75rem }
.findings { display: grid; grid-auto-rows: max-content; gap: .75rem; min-width: 0 }

.shelf-menu .menu-heading { margin: 0; padding: .5rem .5rem .2rem; color: var(--faint); font-size: .75rem; font-weight: 600 }
.shelf-menu hr { margin-block: .3rem }
.shelf-menu :is(.example, .saved) { display: grid; padding-block: .25rem }
.shelf-menu .saved { flex: 1; white-space: normal; overflow-wrap: anywhere }
.shelf-menu small { color: var(--faint) }
.shelf-menu .verdict-line { display: flex; gap: .3em; align-items: center; color: var(--tone, var(--faint)) }

.settings { --gap: .5rem 1.25rem }
.workbench .settings > * { align-self: center }

.help { max-width: 36rem }
.help p + p { margin-top: .6rem }
.help ol { display: grid; gap: .4rem; padding-inline-start: 1.25rem }

/* The verdict stays in view while a long list is edited. */
@media (min-width: 56.01rem) {
  .findings { position: sticky; top: .75rem; max-height: calc(100dvh - 1.5rem); overflow-y: auto }
}

@media (max-width: 84rem) {
  .desk { grid-template-columns: minmax(0, 1fr) 19rem; gap: 1rem }
  .pairing { grid-template-columns: minmax(0, 1fr) 17.5rem; gap: 1rem }
}

@media (max-width: 74rem) {
  .pairing { grid-template-columns: minmax(0, 1fr); gap: 0 }
}

/* In one column the verdict comes first, and the rest of the findings follow the work. */
@media (max-width: 56rem) {
  .workbench { padding: .75rem .75rem 2rem }
  .masthead h1 { font-size: 1.35rem }
  .masthead > .row { --gap: .2rem }
  .desk { grid-template-columns: minmax(0, 1fr); gap: .75rem }
  .findings { display: contents }
  .verdict { order: -1 }
}

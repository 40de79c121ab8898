/* The masthead, and where the parts of the page go. */
.workbench { max-width: 92rem; margin-inline: auto; padding: 1rem 1.5rem 3rem }

.masthead { display: flex; flex-wrap: wrap; gap: .5rem 1.5rem; align-items: center; justify-content: space-between; margin-bottom: 1rem }
.masthead h1 { font-size: 1.6rem; font-weight: 600; letter-spacing: -.01em }
.masthead p { margin: 0; color: var(--faint) }

.desk { display: grid; grid-template-columns: minmax(0, 1fr) 19rem 21.5rem; gap: 1rem; align-items: start }
.findings { display: grid; gap: .75rem; min-width: 0 }

.menu-heading { margin: .4rem .5rem .15rem; color: var(--faint); font-size: .75rem; font-weight: 600 }
.shelf-menu hr { margin-block: .3rem }
.shelf-menu .example { display: grid }
.shelf-menu small { color: var(--faint) }

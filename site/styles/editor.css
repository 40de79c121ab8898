/* The two lists in which a puzzle is written. */
.editor { display: grid; gap: 1rem; padding-top: 1rem }
.editor .language { display: flex; gap: .6rem; align-items: center }
.lists { display: grid; grid-template-columns: repeat(auto-fit, minmax(min(19rem, 100%), 1fr)); gap: 1.25rem; align-items: start }
.lists section { display: grid; gap: .4rem; min-width: 0 }
.lists h2 { margin: 0; font-size: 1.1rem }
.lists section > p { margin: 0; color: var(--faint); font-size: .85rem }

.lists section > .no-rows { max-width: none; padding: 1.5rem 1rem; border: 1px dashed var(--faint); border-radius: var(--radius); text-align: center }
.lists ul:not(:has(.entry)) { display: none }

.entry { display: grid; flex: 1; grid-template-columns: 1.3rem minmax(0, 1fr) auto; gap: .2rem .4rem; align-items: center; min-width: 0 }
.entry .label { color: var(--faint); font: 600 .85rem var(--font-heading); text-align: center }
.entry > input { width: 100%; min-height: 0; height: 1.9rem; border-color: var(--rule) }
.cutter, .tagger { grid-column: 2 / -1; min-height: 2rem }
.reworded { display: flex; flex-wrap: wrap; grid-column: 2 / -1; gap: .2rem .6rem; align-items: center; justify-content: space-between; padding: .25rem .25rem .25rem .6rem; border-radius: var(--radius); background: color-mix(in oklab, var(--rival) 12%, var(--slip)); color: var(--rival); font-size: .85rem }

.cutter, .cut-word { display: flex; flex-wrap: wrap; align-items: center }
.cutter { gap: .2rem 1rem }
.letter, .gap { height: 1.75rem; background: light-dark(oklch(.92 .055 var(--hue)), oklch(.37 .06 var(--hue))) }
.letter { color: light-dark(oklch(.33 .08 var(--hue)), oklch(.94 .04 var(--hue))); font: 600 1.1rem/1.75rem var(--font-heading) }
.letter:first-child, .gap[aria-pressed="true"] + .letter { padding-inline-start: .4rem; border-radius: 4px 0 0 4px }
.letter:last-child, .letter:has(+ .mark), .letter:has(+ .gap[aria-pressed="true"]) { padding-inline-end: .4rem; border-start-end-radius: 4px; border-end-end-radius: 4px }

/* A gap's target reaches halfway across the letters beside it. */
.gap { position: relative; width: .45rem; min-width: 0; min-height: 0; padding: 0; border-radius: 0; cursor: col-resize }
.gap::before { content: ""; position: absolute; inset: -2px -.25rem }
.gap::after { content: ""; position: absolute; inset: 15% auto 15% 50%; border-left: 1px dotted var(--faint); opacity: .35 }
.gap:hover::after { inset-block: -3px; border-left: 2px solid var(--thread); margin-left: -1px; opacity: 1 }
.gap[aria-pressed="true"] { background: none }
.gap[aria-pressed="true"]:not(:hover)::after { opacity: 0 }

.tagger .multi-select { min-height: 2rem; padding-block: 0; border-color: transparent; padding-inline: 0; background: none; box-shadow: none }
.tagger input { min-width: 4.5rem; min-height: 0; height: 1.75rem; font-size: .85rem }
.tagger .chip { gap: 0 }
.tagger .chip button:not([role=menuitemradio]) { width: 1.15rem; min-width: 0 }
.tagger .chip [role=menuitemradio] { justify-content: start; width: 100%; height: auto; padding: .4rem .6rem }
.tag-name { margin-inline-end: .2rem }
.repeat { display: inline-grid; place-items: center; min-height: 0; padding: 2px; color: var(--faint) }
.repeat svg { width: .75rem; height: .75rem }

.tagger .chip { flex-wrap: wrap; height: auto }
.tagger .chip button.role-picker { display: inline-flex; align-items: center; width: auto; height: 1.5rem; min-height: 0; padding: 0 .1rem 0 .25rem; color: var(--faint); font-size: .75rem; font-weight: 400 }
.tagger .chip .role-picker.given { color: var(--thread); font-weight: 600 }
.tagger .chip .role-picker.missing { color: var(--rival); font-weight: 600 }
.role-picker svg { width: .7rem; height: .7rem }
.clear-roles { grid-column: 2 / -1; justify-self: start; font-size: .8rem }

.adder { position: sticky; z-index: 1; bottom: 0; padding-block: .4rem .6rem; background: var(--desk); display: grid; grid-template-columns: minmax(0, 1fr) auto; gap: .4rem; align-items: start }
.adder textarea { min-height: 0; resize: none }

/* The sheets that are printed. They're white in dark mode too. */
.handout { display: grid; gap: 1rem; padding-top: 1rem }
.handout .alert { margin: 0 }
.sheet { width: 100%; max-width: 46rem; margin-inline: auto; padding: clamp(1.25rem, 5vw, 3.25rem); background: #fff; color: #1c1a17; box-shadow: 0 1px 2px #0002, 0 8px 24px #0001; font: 1.1rem/1.5 var(--font-heading); overflow-wrap: anywhere }
.sheet h2 { margin: 0 0 .75rem; font: 600 1.9rem var(--font-heading) }
.sheet-lists { display: grid; grid-template-columns: 1fr 1fr; gap: 1rem; margin-top: 1.5rem; padding-top: 1.25rem; border-top: 1px solid #1c1a17 }
.sheet ol { margin: 0; padding-inline-start: 2rem; list-style: decimal }
.sheet ol.lettered { list-style: upper-alpha }
.sheet li { margin: 0; padding-block: .2rem }
.key ul { display: grid; margin: 1rem 0 0; padding: 0; list-style: none }
.key-pairs { grid-template-columns: repeat(auto-fill, minmax(4.5rem, 1fr)) }
.key-pieces { grid-template-columns: repeat(auto-fill, minmax(9rem, 1fr)) }
.key-order { margin: 1rem 0 0 }

@media print {
  html, body { background: #fff }
  .workbench:has(.handout) :is(.masthead, .stage-bar, .findings, .settings, .alert) { display: none }
  .workbench:has(.handout) :is(.desk, .handout) { display: block }
  .sheet { padding: 0; box-shadow: none }
  .key { break-before: page }
}

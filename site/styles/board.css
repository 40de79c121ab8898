/* Every row has the same height, which lets the threads be drawn without measuring anything. */
.board { display: grid; grid-template-columns: minmax(0, 1fr) clamp(2.25rem, 24%, 13rem) minmax(0, 1fr) }
.board ol { display: grid; grid-template-rows: repeat(var(--rows), 1fr); margin: 0; padding: 0; list-style: none }
.board li { display: grid; margin: 0; padding-block: 2px; min-width: 0 }

.slip {
  position: relative;
  display: flex;
  gap: .6rem;
  align-items: center;
  width: 100%;
  min-height: 3rem;
  padding: .15rem 1.1rem .15rem .6rem;
  border: 1px solid var(--rule);
  border-radius: 6px;
  background: var(--slip);
  text-align: start;
  transition: background-color .15s, border-color .15s, box-shadow .15s;
}
.translations .slip { flex-direction: row-reverse; padding-inline: 1.25rem .6rem }
.slip:hover, .slip.suits { border-color: var(--thread) }
.slip[aria-pressed="true"] { border-color: var(--thread); box-shadow: 0 0 0 2px var(--thread) }
.slip.ruled-out { border-color: var(--rule); background: none }
.slip.ruled-out :is(.writing, .label) { opacity: .45 }
.slip .label { min-width: 1.1rem; color: var(--faint); font: 600 .85rem var(--font-heading); text-align: center }
.slip .writing { display: grid; flex: 1; gap: 1px; min-width: 0; overflow-wrap: anywhere }

/* A knot is where a thread is tied. It names the row at the other end. */
.knot {
  position: absolute;
  z-index: 1;
  top: 50%;
  display: grid;
  place-items: center;
  width: 1.35rem;
  height: 1.35rem;
  border: 1.5px solid var(--tie, var(--thread));
  border-radius: 50%;
  background: var(--tie, var(--thread));
  color: var(--slip);
  font-size: .68rem;
  font-weight: 700;
  translate: 50% -50%;
  right: 0;
}
.translations .knot { right: 100% }
.knot-loose { width: .6rem; height: .6rem; border-color: var(--rule); background: var(--slip) }
.knot-forced { background: var(--slip); color: var(--thread) }
.knot-clashing { --tie: var(--wrong) }
.knot-rival { --tie: var(--rival) }
.knot-shared { --tie: var(--rule); color: var(--foreground) }

/* With no height of its own, the drawing can't make the rows taller. */
.threads { width: 100%; height: 0; min-height: 100%; overflow: visible }
.threads path { fill: none; stroke: var(--thread); stroke-width: 2.5; vector-effect: non-scaling-stroke }
.threads .thread-forced { stroke-width: 1.5; stroke-dasharray: 5 4; opacity: .8 }
.threads .thread-clashing { stroke: var(--wrong) }
.threads .thread-shared { stroke: var(--faint); stroke-width: 1; opacity: .4 }
.threads .thread-answer { stroke-width: 1.5 }
.threads .thread-rival { stroke: var(--rival) }

.words { display: flex; flex-wrap: wrap; gap: 0 .7rem }
.word { display: flex; flex-wrap: wrap; gap: 0 3px }
.morpheme { display: grid; text-align: center }
.gloss { padding-inline: 4px; color: var(--faint); font-size: .7rem; line-height: 1.3 }
.gloss b { color: var(--foreground); font-weight: 600 }
.english { font: italic 1.05rem/1.2 var(--font-heading) }

.piece, .tag.known {
  background: light-dark(oklch(.92 .055 var(--hue)), oklch(.37 .06 var(--hue)));
  color: light-dark(oklch(.33 .08 var(--hue)), oklch(.94 .04 var(--hue)));
}
.piece { padding-inline: .3rem; border-radius: 4px; font: 600 1.05rem/1.35 var(--font-heading) }
.mark { color: var(--faint); font: 600 1.05rem/1.35 var(--font-heading) }
.lit { box-shadow: 0 0 0 2px light-dark(oklch(.55 .14 var(--hue)), oklch(.78 .12 var(--hue))) }

.tags { display: flex; flex-wrap: wrap; gap: 3px }
.tag { padding-inline: .35rem; border-radius: 4px; background: var(--desk); color: var(--faint); font-size: .7rem; line-height: 1.45 }
.tag.missing { color: var(--wrong) }

@media (prefers-reduced-motion: no-preference) {
  .threads path { animation: tie .35s ease-out }
  @keyframes tie { from { opacity: 0 } }
}

/* The prompt keeps its height as its words change, so that no row moves under the pointer. */
.prompt { display: flex; gap: .75rem; align-items: center; justify-content: space-between; min-height: 3.1rem; padding: .2rem .2rem .3rem; color: var(--faint) }
.prompt p { margin: 0; line-height: 1.3; overflow-wrap: anywhere }
.prompt b { color: var(--foreground) }
.prompt button { flex: none }
.prompt.wrong { color: var(--wrong); font-weight: 600 }
.legend { display: flex; flex-wrap: wrap; gap: 0 1.1rem }
.legend span::before { content: ""; display: inline-block; width: 1.4rem; margin-inline-end: .4rem; border-top: 2px solid; vertical-align: middle }
.legend small { font-weight: 400 }
.look-ahead { display: flex; flex-wrap: wrap; gap: 0 .5rem; margin-top: .5rem }

@media (max-width: 36rem) {
  .board { grid-template-columns: minmax(0, 1.15fr) 2.75rem minmax(0, 1fr) }
  .slip { gap: .25rem; padding-inline: .2rem .8rem }
  .translations .slip { padding-inline: .9rem .2rem }
  .words { column-gap: .4rem }
  .piece, .english { font-size: .95rem }
  .gloss { padding-inline: 1px; font-size: .65rem }
  .prompt { min-height: 4.25rem; font-size: .85rem }
}

// A workbench for linguistics puzzles in which phrases are matched with shuffled translations.
import widgets/tooltips
import ./views/board { Board }
import ./views/lexicon { Lexicon }
import ./views/prompt { BoardTools, Prompt }
import ./views/rival { RivalCard }
import ./views/shelf_menu { ShelfMenu }
import ./views/suggestion { SuggestionCard }
import ./views/verdict { VerdictCard }

view Page() {
  <div class="workbench">
    <header class="masthead">
      <hgroup>
        <h1>"Phrases & Shuffled Translations"</h1>
        <p>
          "Write a linguistics puzzle, and find out whether its evidence allows a second answer."
        </p>
      </hgroup>
      <div class="row"><ShelfMenu/></div>
    </header>
    <main class="desk">
      <div class="work"><BoardTools/><Prompt/><Board/></div>
      <Lexicon/>
      <aside class="findings" aria-label="Findings">
        <VerdictCard/><RivalCard on.compare={board.put_down()}/><SuggestionCard/>
      </aside>
    </main>
    <tooltips.Tooltips/>
  </div>
}

// A workbench for linguistics puzzles in which phrases are matched with shuffled translations.
import ./views/board { Board }

view Page() {
  <div class="workbench">
    <header class="masthead">
      <hgroup>
        <h1>"Phrases & Shuffled Translations"</h1>
        <p>
          "Write a linguistics puzzle, and find out whether its evidence allows a second answer."
        </p>
      </hgroup>
    </header>
    <main><Board/></main>
  </div>
}

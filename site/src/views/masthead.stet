// The top of the page, with what applies to the whole puzzle.
import icons { Icon }
import ../state/desk
import ./shelf_menu { ShelfMenu }

pub view Masthead() {
  <header class="masthead">
    <hgroup>
      <h1>"Phrases & Shuffled Translations"</h1>
      <p>"Write a linguistics puzzle, and find out whether its evidence allows a second answer."</p>
    </hgroup>
    <div class="row">
      <button
        class="ghost icon"
        aria-label="Undo"
        data-tip="Undo"
        disabled={not desk.can_undo}
        on.click={desk.undo()}
      >
        <Icon name={icons.undo_2}/>
      </button>
      <button
        class="ghost icon"
        aria-label="Redo"
        data-tip="Redo"
        disabled={not desk.can_redo}
        on.click={desk.redo()}
      >
        <Icon name={icons.redo_2}/>
      </button>
      <ShelfMenu/>
    </div>
  </header>
}

// The top of the page, with what applies to the whole puzzle.
import icons { Icon }
import ../state/desk
import ../state/focus
import ../state/sharing
import ../writing/draft { Draft }
import ./help { HelpButton }
import ./shelf_menu { ShelfMenu }

fn start_new() {
  desk.open(Draft())
  focus.go_to(:write)
}

pub view Masthead() {
  <header class="masthead">
    <hgroup>
      <h1>"Phrases & Shuffled Translations"</h1>
      <p>"Write a linguistics puzzle, and find out whether its evidence allows a second answer."</p>
    </hgroup>
    <div class="row">
      <button
        class="ghost icon"
        aria-label="Undo"
        data-tip="Undo"
        disabled={not desk.can_undo}
        on.click={desk.undo()}
      >
        <Icon name={icons.undo_2}/>
      </button>
      <button
        class="ghost icon"
        aria-label="Redo"
        data-tip="Redo"
        disabled={not desk.can_redo}
        on.click={desk.redo()}
      >
        <Icon name={icons.redo_2}/>
      </button>
      <button
        class="ghost icon"
        aria-label="Copy link"
        data-tip="Copy a link to this puzzle"
        on.click={sharing.copy_link()}
      >
        <Icon name={icons.link}/>
      </button>
      <HelpButton/>
      <ShelfMenu/>
      <button aria-label="New puzzle" on.click={start_new()}>
        <Icon name={icons.plus}/><span>"New"<span class="wide-only">" puzzle"</span></span>
      </button>
    </div>
  </header>
}

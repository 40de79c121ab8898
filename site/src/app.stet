// A workbench for linguistics puzzles in which phrases are matched with shuffled translations.
import widgets/shortcuts { Command }
import widgets/toasts
import widgets/tooltips
import ./state/desk
import ./state/focus
import ./views/board
import ./views/masthead { Masthead }
import ./views/rival { RivalCard }
import ./views/stages { Stages }
import ./views/suggestion { SuggestionCard }
import ./views/undo_keys
import ./views/verdict { VerdictCard }

type Shortcut = undo | redo | put_down

live commands = [
  Command { id: Shortcut.undo, label: "Undo", keys: "mod+z" },
  Command { id: Shortcut.redo, label: "Redo", keys: "mod+shift+z" },
  Command { id: Shortcut.put_down, label: "Put down the picked row", keys: "escape" },
]

fn run(shortcut: Shortcut) {
  match shortcut {
    :undo => desk.undo()
    :redo => desk.redo()
    :put_down => board.put_down()
  }
}

// On a narrow screen, the board is far above the button that asks for it.
fn show_board() {
  board.put_down()
  focus.go_to(:pair)
  if Window.matches_media("(max-width: 56rem)") { Window.scroll_to("stages") }
}

view Page() {
  var listener = shortcuts.Listener()

  <div
    class="workbench"
    on.keydown={if @listener.press(undo_keys.as_shortcut(event), @commands) is some(id) { run(id) }}
    on.beforeinput={undo_keys.keep_to_focus(event)}
  >
    <Masthead/>
    <main class="desk">
      <Stages/>
      <aside class="findings" aria-label="Findings">
        <VerdictCard/>
        <RivalCard on.compare={show_board()}/>
        <SuggestionCard/>
      </aside>
    </main>
    <toasts.ToastList/>
    <tooltips.Tooltips/>
  </div>
}

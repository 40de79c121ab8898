// A workbench for linguistics puzzles in which phrases are matched with shuffled translations.
import widgets/shortcuts { Command }
import widgets/toasts
import widgets/tooltips
import ./state/desk
import ./views/board { Board }
import ./views/lexicon { Lexicon }
import ./views/masthead { Masthead }
import ./views/prompt { BoardTools, Prompt }
import ./views/rival { RivalCard }
import ./views/suggestion { SuggestionCard }
import ./views/verdict { VerdictCard }

type Shortcut = undo | redo | put_down

live commands = [
  Command { id: Shortcut.undo, label: "Undo", keys: "mod+z" },
  Command { id: Shortcut.redo, label: "Redo", keys: "mod+shift+z" },
  Command { id: Shortcut.put_down, label: "Put down the picked row", keys: "escape" },
]

fn run(shortcut: Shortcut) {
  match shortcut {
    :undo => desk.undo()
    :redo => desk.redo()
    :put_down => board.put_down()
  }
}

view Page() {
  var listener = shortcuts.Listener()

  <div class="workbench" on.keydown={if @listener.press(event, @commands) is some(id) { run(id) }}>
    <Masthead/>
    <main class="desk">
      <div class="work"><BoardTools/><Prompt/><Board/></div>
      <Lexicon/>
      <aside class="findings" aria-label="Findings">
        <VerdictCard/>
        <RivalCard on.compare={board.put_down()}/>
        <SuggestionCard/>
      </aside>
    </main>
    <toasts.ToastList/>
    <tooltips.Tooltips/>
  </div>
}

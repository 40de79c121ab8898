// The menu that opens another puzzle.
import icons { Icon }
import widgets/menus
import widgets/toasts
import ../state/desk
import ../state/verdicts
import ../writing/examples { Example }
import ./verdict { VerdictLine }

pub view ShelfMenu() {
  <menus.Menu popup_class="shelf-menu">
    view label() { <Icon name={icons.library}/> "Puzzles" }
    <p class="menu-heading">"Saved in this browser"</p>
    <SavedPuzzles/>
    <p class="menu-heading">"Examples"</p>
    for example in Example.all {
      <menus.MenuItem aria-label="Example: {example.title}" on.click={desk.open(example.draft())}>
        <span class="example">{example.title}<small>{example.summary}</small></span>
      </menus.MenuItem>
    }
    <hr/>
    <menus.MenuItem on.click={delete()}>
      <Icon name={icons.trash_2}/>"Delete this puzzle"
    </menus.MenuItem>
  </menus.Menu>
}

// It's drawn only while the menu is open.
view SavedPuzzles() {
  task ask_for_verdicts {
    verdicts.set_showing(true)
    on_exit(() => verdicts.set_showing(false))
    await until false
  }

  for at, draft in desk.shelf.drafts key at {
    id = desk.shelf.id_at(at)
    <menus.RadioItem checked={id == desk.open_id} on.click={desk.switch_to(id)}>
      <span class="saved">
        <span>"{draft.name()} ({draft.phrases.size.with_noun("phrase", "phrases")})"</span>
        " "
        <VerdictLine standing={verdicts.standing_of(id, draft)}/>
      </span>
    </menus.RadioItem>
  }
}

action delete() {
  overlap if running

  deleted = copy desk.draft
  if not desk.delete() { return }
  if await toasts.show_with_button("Deleted “{deleted.name()}”.", "Bring it back") {
    desk.open(deleted)
  }
}

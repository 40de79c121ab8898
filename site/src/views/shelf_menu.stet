// The menu that opens another puzzle.
import icons { Icon }
import widgets/menus
import widgets/toasts
import ../state/desk
import ../writing/examples { Example }

pub view ShelfMenu() {
  <menus.Menu popup_class="shelf-menu">
    view label() { <Icon name={icons.library}/> "Puzzles" }
    <p class="menu-heading">"Saved in this browser"</p>
    for at, draft in desk.shelf.drafts key at {
      id = desk.shelf.id_at(at)
      <menus.RadioItem checked={id == desk.open_id} on.click={desk.switch_to(id)}>
        "{draft.name()} ({draft.phrases.size.with_noun("phrase", "phrases")})"
      </menus.RadioItem>
    }
    <p class="menu-heading">"Examples"</p>
    for example in Example.all {
      <menus.MenuItem aria-label="Example: {example.title}" on.click={desk.open(example.draft())}>
        <span class="example">{example.title}<small>{example.summary}</small></span>
      </menus.MenuItem>
    }
    <hr/>
    <menus.MenuItem on.click={delete()}>
      <Icon name={icons.trash_2}/>"Delete this puzzle"
    </menus.MenuItem>
  </menus.Menu>
}

action delete() {
  overlap if running

  deleted = copy desk.draft
  if not desk.delete() { return }
  if await toasts.show_with_button("Deleted “{deleted.name()}”.", "Bring it back") {
    desk.open(deleted)
  }
}

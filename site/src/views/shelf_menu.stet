// The menu that opens another puzzle.
import icons { Icon }
import widgets/menus
import ../state/desk
import ../writing/examples { Example }

pub view ShelfMenu() {
  <menus.Menu popup_class="shelf-menu">
    view label() { <Icon name={icons.library}/> "Puzzles" }
    for example in Example.all {
      <menus.MenuItem aria-label="Example: {example.title}" on.click={desk.open(example.draft())}>
        <span>{example.title}<small>{example.summary}</small></span>
      </menus.MenuItem>
    }
  </menus.Menu>
}

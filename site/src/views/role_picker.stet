// Shows a tag's role on its chip, and lets the writer choose it.
import icons { Icon }
import widgets/menus
import ../rules/puzzle { numbers_below }
import ../rules/roles { Role }
import ../state/desk
import ../writing/translation { Translation }

// There's one for each time that the translation uses the tag.
pub view RolePickers(translation: Translation, tag: Str, letter: Str) {
  uses = numbers_below(translation.uses.size).filter(at => translation.uses[at].tag == tag)

  for use, at in uses key use {
    name = if uses.size == 1 { Text(tag) } else { "{tag} {use + 1}" }
    <RolePicker translation={translation} at={at} label="Role of {name} in {letter}"/>
  }
}

// A plain <select> won't do. Its arrow keys would give the tag each role on the way to "verb", and
// so the row would have roles before the verb could make its guess.
view RolePicker(translation: Translation, at: Int, label: Str) {
  live role = translation.uses.get(at)?.role
  live is_missing = @role is none and translation.lacks_a_role()

  fn give(chosen: Role?) {
    desk.change(draft => draft.give_role(translation.id, at, chosen))
  }

  <menus.Menu
    class="plain role-picker"
    class.given={@role is not none}
    class.missing={@is_missing}
    aria-label={label}
    aria-description={@role?.name else "no role"}
  >
    view label() {
      {@role?.name else if @is_missing { "no role" } else { "role" }} <Icon
        name={icons.chevron_down}
      />
    }
    for choice in Role.all {
      <menus.RadioItem checked={@role == choice} on.click={give(choice)}>
        {choice.name}
      </menus.RadioItem>
    }
    <menus.RadioItem checked={@role is none} on.click={give(none)}>"no role"</menus.RadioItem>
  </menus.Menu>
}

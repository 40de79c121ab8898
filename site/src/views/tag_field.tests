import random
import test_tabs { BrowserTab, css, open_tab, role, wait }
import ../acting {
  correct_tag, enter_tag, give_role, move_to_chromium, open_chip, open_example, open_key, write,
}
import ../reading { chips, key, roles, verdict }

with test_tabs

const field = "Tags of A"

fn with_rows(translations: Str) -> BrowserTab {
  tab = open_tab("/")
  write(tab, "ka", translations)
  tab
}

fn announced(tab: BrowserTab) -> Text { tab.texts(css(".tagger [role=status]")).join("") }

test "a comma or a semicolon ends a tag, unless it's inside double quotes" {
  tab = with_rows("dog")
  tab.type(field, `big;, "yes, sir",red`)
  expect chips(tab, "A") == ["dog", "big", `"yes, sir"`] and tab.value(field) == "red"
}

test "a pasted list is entered at once, as one change, and a pasted word isn't" {
  tab = with_rows("dog")
  tab.paste(field, "bi")
  expect chips(tab, "A") == ["dog"] and tab.value(field) == "bi"
  tab.paste(field, "g\r\nred\told, my")
  expect chips(tab, "A") == ["dog", "big", "red", "old", "my"] and tab.value(field) == ""
  expect announced(tab) == "Added: big, red, old, my"
  tab.click("Undo")
  expect chips(tab, "A") == ["dog"]
}

test "a list that's pasted into a correction takes the tag's place and role, unless it has that tag" {
  tab = with_rows("cats see dog")
  give_role(tab, "A", "see", "verb")
  open_chip(tab, "A", "cats")
  tab.press("backspace")
  tab.paste(field, ", plural")
  open_chip(tab, "A", "see")
  tab.paste(field, ", past")
  expect chips(tab, "A") == ["cat", "plural", "see", "dog", "past"]
  expect roles(tab, "A") == "subject subject verb object no role"
}

test "Escape closes the list, and then takes back a correction" {
  tab = with_rows("dog see\ncat")
  open_chip(tab, "A", "dog")
  expect chips(tab, "A") == ["see"] and tab.value(field) == "dog" and tab.is_focused(field)
  expect announced(tab) == "Editing: dog"
  tab.type(field, "c")
  expect tab.texts(role(:option)) == ["cat"]
  tab.press("escape")
  expect tab.count(role(:option)) == 0 and tab.value(field) == "c"
  tab.press("escape")
  expect chips(tab, "A") == ["dog", "see"] and tab.value(field) == ""
}

test "a tag that's corrected to nothing is removed" {
  tab = with_rows("dog see dog")
  open_chip(tab, "A", "2 × dog")
  tab.type(field, "")
  tab.press(each("tab", ",", "backspace"))
  expect chips(tab, "A") == ["see"] and tab.value(field) == "" and announced(tab) == "Removed: dog"
}

test "a Backspace that's held down stops at the empty field" {
  tab = with_rows("dog")
  tab.type(field, "x")
  tab.key_down("backspace")
  tab.key_repeat("backspace")
  expect chips(tab, "A") == ["dog"] and tab.value(field) == ""
}

test "the arrows move among the chips, where Backspace corrects one and other keys remove it" {
  tab = with_rows("big dog see cat")
  tab.focus(field)
  for (key, focused) in [
    ("left", "Remove: cat"),
    ("right", field),
    ("left", "Remove: cat"),
    ("home", "Remove: big"),
    ("left", "Remove: big"),
    ("end", field),
    ("left", "Remove: cat"),
    ("left", "Remove: see"),
  ] {
    tab.press(key)
    expect tab.is_focused(focused)
  }

  key = each("backspace", "delete", "enter", "space")
  tab.press(key)
  expect chips(tab, "A") == ["big", "dog", "cat"] and tab.is_focused(field)
  expect tab.value(field) == if key == "backspace" { "see" } else { "" }
}

test "what she has typed is entered before a chip is opened, removed or repeated" {
  tab = with_rows("dog see cat")
  tab.type(field, "big")
  open_chip(tab, "A", "dog")
  tab.type(field, "hen")
  tab.click("Remove: see")
  tab.type(field, "red")
  tab.click("Repeat cat in A")
  expect chips(tab, "A") == ["hen", "2 × cat", "big", "red"]
}

test "a press on a chip isn't lost when it ends a correction, which moves the chips" {
  set_time_limit(120s)
  tab = with_rows("dog see cat\nhen")
  tab.resize(1280, 900)
  move_to_chromium(tab)
  open_chip(tab, "A", "dog")
  tab.type(field, "puppy")
  (target, expected, menus) = each(
    ("Repeat cat in A", "puppy, see, 2 × cat, hen", 0),
    ("Remove: cat", "puppy, see, hen", 0),
    ("Role of cat in A", "puppy, see, cat, hen", 1),
    ("Remove: hen", "puppy, see, cat", 0),
    ("Repeat hen in B", "puppy, see, cat, 2 × hen", 0),
  )
  tab.point_at(target, 4.0, 4.0)
  tab.pointer_down()
  wait(100ms)
  tab.pointer_up()
  expect tab.texts(css(".tag-name")).join(", ") == expected and tab.count(role(:menu)) == menus
}

test "a correction is kept as a new tag if another tab has removed the old one" {
  tab = with_rows("dog see")
  open_chip(tab, "A", "dog")
  tab.type(field, "hen")
  other = open_tab("/")
  for step in ["Write", "Remove: dog"] { other.click(step) }
  tab.press("enter")
  expect chips(tab, "A") == ["see", "hen"]
}

test "Enter gives the tag that she typed, though another tag contains it" {
  tab = open_tab("/")
  open_example(tab, "Swahili")
  tab.click("Write")
  tab.click(css("li:nth-child(2) [aria-label='Remove: i']"))
  enter_tag(tab, "B", "I")
  expect chips(tab, "B") == ["past", "play", "i"] and verdict(tab)[0] == "Unambiguous"
}

test "a reworded row's boy is corrected to man, in a puzzle that has woman" {
  tab = open_tab("/")
  write(
    tab,
    "Ka sa.\nTu sa.\nKa lo.\nKa.",
    "The woman sleeps.\nThe boy sleeps.\nThe woman sings.\nA woman.",
  )
  tab.type("Translation B", "The man sleeps.")
  correct_tag(tab, "B", "boy", "man")
  expect chips(tab, "B") == ["man", "sleeps"] and tab.count(css(".reworded")) == 0
  expect verdict(tab)[0] == "Unambiguous" and open_key(tab).heading == "The answer"
  expect key(tab).pieces == ["ka woman", "sa sleeps", "tu man", "lo sings"]
}

test "Enter corrects a tag to a part of itself, which keeps its role" {
  tab = with_rows("The children chased the cat.")
  give_role(tab, "A", "chased", "verb")
  for (guessed, typed) in [("chased", "chase"), ("children", "child")] {
    correct_tag(tab, "A", guessed, typed)
  }

  expect chips(tab, "A") == ["child", "chase", "cat"] and roles(tab, "A") == "subject verb object"
}

test "a tag comes from the list only by the arrows or a press" {
  tab = open_tab("/")
  open_example(tab, "Hanu")
  for step in ["Write", "Tags of C"] { tab.click(step) }
  expect tab.is_visible(role(:option, "cat"))
  tab.press("enter")
  expect chips(tab, "C") == ["dog", "sleep"]

  enter_tag(tab, "C", "pl")
  expect chips(tab, "C") == ["dog", "sleep", "pl"]

  tab.click("Undo")
  tab.type("Tags of C", "pl")
  for key in ["down", "enter"] { tab.press(key) }
  expect chips(tab, "C") == ["dog", "sleep", "plural"] and tab.value("Tags of C") == ""

  tab.click("Undo")
  tab.type("Tags of C", "pl")
  tab.click(role(:option, "plural"))
  expect chips(tab, "C") == ["dog", "sleep", "plural"] and tab.value("Tags of C") == ""
}

test "a guessed tag that has a comma in it isn't cut there when it's corrected" {
  tab = with_rows("1,000 dogs")
  open_chip(tab, "A", "1,000")
  tab.press("backspace")
  tab.press(each("enter", ",", "tab"))
  expect chips(tab, "A") == ["1,00", "dogs"]
}

// With two letters, one word often contains another.
fn draw_word(edit rng: random.Rng) -> Text {
  List.filled_by(1 + rng.below(3), _ => Text(["o", "n"][rng.below(2)])).join("")
}

test "every ending gives just what she typed, whatever the other rows have" {
  set_time_limit(120s)
  var rng = random.new(each(0..6))
  others = List.filled_by(rng.below(7), _ => draw_word(edit rng))
  tab = with_rows("noon\nother {others.join(" ")}")
  for _ in 0..6 {
    tag = if rng.chance(0.2) { Text("") } else { draw_word(edit rng) }
    typed = if rng.chance(0.5) { " {tag.upper_ascii()} " } else { copy tag }
    is_correction = rng.chance(0.5)
    var expected: List<Text> = if is_correction { [] } else { ["noon"] }
    if not tag.is_empty() { expected.push(tag) }

    for ending in ["enter", ",", "tab"] {
      if is_correction { open_chip(tab, "A", "noon") } else { tab.click(field) }
      tab.type(field, typed)
      tab.press(ending)
      expect chips(tab, "A") == expected and tab.value(field) == ""
      if expected != ["noon"] { tab.click("Undo") }
    }
  }
}

test "an option that she moved to isn't taken once the field has other text" {
  tab = with_rows("dog see\ndogs seed hen")
  tab.click(field)
  tab.press("down")
  way = each("backspace", "press", "type")
  match way {
    "backspace" => tab.press("backspace")
    "press" => open_chip(tab, "A", "dog")
    else => tab.press("e")
  }

  tab.press("enter")
  expect chips(tab, "A").join(" ") == if way == "type" { "dog see e" } else { "dog see" }
}

test "a tag that's corrected to one that the row has keeps its use and its role" {
  tab = with_rows("The dogs see the dog.")
  give_role(tab, "A", "see", "verb")
  open_chip(tab, "A", "dogs")
  tab.type(field, "dog")
  tab.press(each("enter", "tab"))
  expect chips(tab, "A") == ["2 × dog", "see"] and roles(tab, "A") == "subject object verb"
  tab.click("Undo")
  expect chips(tab, "A") == ["dogs", "see", "dog"] and roles(tab, "A") == "subject verb object"
}

test "a tag that's entered twice is used twice" {
  tab = with_rows("dog see cat\ndog see cat\ndog see cat")
  for typed in ["plural", "Plural"] { enter_tag(tab, "A", typed) }

  tab.type("Tags of B", "plural,plural,")
  tab.paste("Tags of C", "plural, plural")
  for letter in ["A", "B", "C"] {
    expect chips(tab, letter) == ["dog", "see", "cat", "2 × plural"]
  }
}

test "the list offers a tag that the row has, which is then used once more" {
  tab = with_rows("dog plural")
  tab.type(field, "pl")
  tab.click(role(:option, "plural"))
  expect chips(tab, "A") == ["dog", "2 × plural"]
}

test "a use of a tag that would be the row's 25th is refused" {
  tab = with_rows("dog ".repeat(23))
  tab.type(field, "dog,")
  expect chips(tab, "A") == ["24 × dog"] and tab.count(css(".toast")) == 0
  tab.type(field, "dog,")
  expect chips(tab, "A") == ["24 × dog"] and tab.has_text(css(".toast"), "That would be too much.")
}

data Use { tag: Text, role: Text }

// The chips and the roles of the first row, which shows each tag where it's first used.
fn expect_uses(tab: BrowserTab, uses: [Use]) {
  tags = Set.of(uses.map(use => use.tag)).keys()
  groups = tags.map(tag => uses.filter(use => use.tag == tag))
  expect chips(tab, "A")
    == groups.map(group => (if group.size > 1 { "{group.size} × " } else { "" }) + group[0].tag)
  expect roles(tab, "A") == groups.flatten().map(use => use.role).join(" ")
}

test "no addition or correction loses a use or a role, and one Undo takes each back" {
  set_time_limit(120s)
  var rng = random.new(each(0..6))
  tab = with_rows("o on no o\nnoon")
  give_role(tab, "A", "on", "verb")
  var uses = [("o", "subject"), ("on", "verb"), ("no", "object"), ("o", "object")].map(
    ((tag, role)) => Use { tag, role }
  )

  for _ in 0..6 {
    before = copy uses
    tag = Text(["o", "n", "on", "no"][rng.below(4)])
    if rng.chance(0.5) {
      tab.click(field)
      uses.push(Use { tag, role: "no role" })
    } else {
      opened = copy uses[rng.below(uses.size)].tag
      times = uses.count(use => use.tag == opened)
      open_chip(tab, "A", if times > 1 { "{times} × {opened}" } else { opened })
      for edit use in uses {
        if use.tag == opened { use.tag = tag }
      }
    }

    tab.type(field, if rng.chance(0.5) { tag.upper_ascii() } else { tag })
    tab.press(["enter", ",", "tab"][rng.below(3)])
    expect_uses(tab, uses)
    if uses == before { continue }
    tab.click("Undo")
    expect_uses(tab, before)
    tab.click("Redo")
  }
}

test "a tag can be used twice, and keeps its count when another is added" {
  tab = open_tab("/")
  write(tab, "ri-ri-ta", "plural")
  tab.click("Repeat plural in A")
  enter_tag(tab, "A", "Dog")
  expect chips(tab, "A") == ["2 × plural", "dog"] and verdict(tab)[0] == "Unambiguous"
}

test "a repeated tag keeps its count when its spelling is corrected" {
  tab = open_tab("/")
  write(tab, "ta-ri-ri", "dog plurl plurl")
  tab.press_in("Tags of A", "backspace")
  enter_tag(tab, "A", "plural")
  expect chips(tab, "A") == ["dog", "2 × plural"] and verdict(tab)[0] == "Unambiguous"
}

type ChipEdit = add | remove | repeat | correct | split_in_two

test "an edit to one chip loses no count, of its own or of another's" {
  set_time_limit(120s)
  tab = with_rows("one two two three three three")
  var expected: List<Text> = ["one", "2 × two", "3 × three"]
  at = each(0..3)
  (tag, times) = (["one", "two", "three"][at], ["", "2 × ", "3 × "][at])
  var typed: List<Text> = []
  match ChipEdit.all[each(0..ChipEdit.all.size)] {
    :add => {
      typed = ["new"]
      expected.push("new")
    }
    :remove => {
      tab.click("Remove: {tag}")
      _ = expected.remove(at)
    }
    :repeat => {
      tab.click("Repeat {tag} in A")
      expected[at] = "{at + 2} × {tag}"
    }
    :correct => {
      open_chip(tab, "A", expected[at])
      typed = ["New"]
      expected[at] = "{times}new"
    }
    :split_in_two => {
      open_chip(tab, "A", expected[at])
      typed = ["dog", "plural"]
      expected[at] = "{times}dog"

      // The comma ends the correction, so what follows it is a tag of its own.
      expected.push("plural")
    }
  }

  if not typed.is_empty() { enter_tag(tab, "A", typed.join(", ")) }
  expect chips(tab, "A").sorted() == expected.sorted()
}

test "Enter doesn't complete a tag, or put back the s that she has just taken off" {
  tab = with_rows("sees foxes\nplural foxes")
  for (guessed, typed) in [("sees", "see"), ("foxes", "fox")] {
    correct_tag(tab, "A", guessed, typed)
  }

  enter_tag(tab, "A", "pl")
  expect chips(tab, "A") == ["see", "fox", "pl"]
}

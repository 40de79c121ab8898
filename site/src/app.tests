import test_tabs { BrowserTab, css, open_tab, role }
import ./acting { open_example, open_key, pair, write }
import ./reading { chips, key, verdict }

with test_tabs

test "the help opens and closes" {
  tab = open_tab("/")
  tab.click("How it works")
  expect tab.is_visible("What counts as a solution") and tab.is_visible("Sentences and roles")
  tab.press("escape")
  expect tab.count(role(:dialog)) == 0
}

test "every stage fits a phone, a tablet and a laptop" {
  set_time_limit(120s)
  tab = open_tab("/")
  tab.resize(each(360, 800, 1200), 800)
  for stage in ["Write", "Pair", "Print"] {
    tab.click(stage)
    expect not tab.overflows_horizontally(css("html"))
  }
}

test "random clicking and typing never breaks the page" {
  set_time_limit(120s)
  tab = open_tab("/")
  open_example(tab, "Kesh")
  tab.click(each("Write", "Pair"))
  tab.run_random_steps(80)
}

type Detour = board | handout | shuffle | other_puzzle | other_tab | other_suggestion | reload

// Each starts and ends at the Write stage of the same puzzle, with the same suggestion showing.
fn make_detour(detour: Detour, tab: BrowserTab) {
  match detour {
    :board => tab.click("Pair")
    :handout => tab.click("Print")
    :shuffle => tab.click("Shuffle translations")
    :other_puzzle => {
      open_example(tab, "Swahili")
      tab.click("Undo")
    }
    :other_tab => {
      other = open_tab("/")
      open_example(other, "Swahili")
      other.click("Undo")
      other.close()
    }
    :other_suggestion => {
      pieces = tab.texts(css(".specimen .piece"))
      tab.click("Try another")
      while tab.texts(css(".specimen .piece")) != pieces { tab.click("Try another") }
    }
    :reload => tab.reload()
  }

  tab.click("Write")
}

test "whatever she types in any field is still there after any detour" {
  set_time_limit(120s)
  tab = open_tab("/")
  pair(tab, "1. namula", "H. my boat")
  tab.click("Write")
  fields = ["Language", "New phrase", "New translation", "Its translation"]
  for field in fields { tab.type(field, "typed in {field}") }

  // The other fields are the rows' own, so a new kind of field has to be added to the list above.
  expect tab.count(css("textarea, input:not([type=checkbox], .entry input)")) == fields.size

  // She takes all the detours, and each gets a turn at coming first.
  first = each(0..Detour.all.size)
  for at in 0..Detour.all.size {
    make_detour(Detour.all[(first + at) % Detour.all.size], tab)
    for field in fields { expect tab.value(field) == "typed in {field}" }
  }
}

test "every tip is on a control that can have the focus, or on the label of one that has it too" {
  tab = open_tab("/")
  tab.click("1. namula")
  for stage in ["Pair", "Write", "Print"] {
    tab.click(stage)
    expect tab.count(css("[data-tip]")) > 0
    expect tab.count(css("[data-tip][tabindex='-1'], [data-tip]:not(button, input, label)")) == 0
    expect tab.count(css("label[data-tip]")) == tab.count(css("label[data-tip] input[data-tip]"))
  }
}

test "the example in README.md works as it's shown" {
  tab = open_tab("/")
  write(tab, "ka\ntu\nka-mi\nka-lo", "a dog\na cat\nmy dog\nyour dog")
  expect chips(tab, "A") == ["dog"] and chips(tab, "C") == ["my", "dog"]
  expect verdict(tab) == ["Ambiguous", "The search finished, and found 2 solutions."]

  tab.click("Pair")
  pair(tab, "3. kami", "C. my dog")
  expect tab.texts(css(".rival th, .rival td")).join(" ")
    == "Piece Yours Rival mi my your lo your my"
  expect tab.is_visible("The rival changes 2 pairs, to 3–D, 4–C.")
  expect tab.texts(css(".specimen .piece")) == ["tu", "mi"]
  expect tab.value("Its translation") == "my cat"
  tab.click("Add this phrase")
  expect verdict(tab)[0] == "Unambiguous"

  for step in ["Print", "Shuffle translations"] { tab.click(step) }
  expect tab.texts(css(".sheet-lists b")) == ["ka", "tu", "kami", "kalo", "tumi"]
  expect open_key(tab).heading == "The answer" and tab.count(css(".alert")) == 0
  expect key(tab).pieces == ["ka dog", "tu cat", "mi my", "lo your"]
  translations = tab.texts(css(".sheet-lists i"))
  expect key(tab).pairs.map(it => translations[it[it.size - 1] - 'A'])
    == ["a dog", "a cat", "my dog", "your dog", "my cat"]
}

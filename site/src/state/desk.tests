import json
import random
import test_tabs { BrowserTab, css, open_blank_tab, open_tab, wait }
import ../reading { open_example }
import ../writing/examples { Example }
import ../writing/link
import ../writing/samples { drafted }

with test_tabs

fn open_link(draft: Draft) -> BrowserTab { open_tab("/#{link.to_fragment(draft)}") }

fn title(tab: BrowserTab) -> Text { tab.texts(css(".stage-bar h2")).join(" ") }

// The open puzzle's title and its first phrase. It leaves the tab at the Write stage.
fn shown(tab: BrowserTab) -> Text {
  tab.click("Write")
  "{title(tab)}: {tab.value("Phrase 1")}"
}

fn respell(tab: BrowserTab, text: Str) {
  tab.click("Write")
  tab.type("Phrase 1", text)
}

fn delete_puzzle(tab: BrowserTab) {
  for step in ["Puzzles", "Delete this puzzle"] { tab.click(step) }
}

fn says_deleted(tab: BrowserTab) -> Bool { tab.has_text(css("body"), "deleted in another tab") }

test "each tab keeps its own puzzle and its own Undo" {
  first = open_tab("/")
  open_example(first, "Swahili")
  respell(first, "ni-na-imba")
  second = open_link(Example.kesh.draft())
  respell(second, "homa")
  expect shown(first) == "Swahili: ni-na-imba"
  first.click("Undo")
  expect shown(first) == "Swahili: ni-na-cheza"

  for tab in [first, second] { tab.reload() }
  expect shown(first) == "Swahili: ni-na-cheza" and shown(second) == "Kesh: homa"
}

test "two tabs on one puzzle share its edits, and one says so when the other deletes it" {
  first = open_tab("/")
  open_example(first, "Kesh")
  second = open_tab("/")
  respell(first, "homa")
  expect shown(second) == "Kesh: homa"

  delete_puzzle(second)
  wait(1m)
  expect says_deleted(first) and not says_deleted(second)
  expect shown(first) == "Tavuli: na-mula" and first.is_disabled("Undo")
}

test "lines that she hasn't added aren't erased by writing another puzzle in another tab" {
  first = open_tab("/")
  first.click("Write")
  first.type("New phrase", "ka")
  second = open_link(Example.kesh.draft())
  second.click("Write")
  second.type("New phrase", "mu")
  second.click("Add phrase")
  expect first.value("New phrase") == "ka"
}

// In the model, each puzzle has a title of its own, and is a list of phrases.
type Puzzles = Map<Text, List<Text>>
data Sight { open: Text, puzzles: Puzzles }
data Deed { before: Sight, after: Sight, may_be_forgotten: Bool = false }
data ModelTab { open: Text, past: List<Deed> = [], future: List<Deed> = [] }
data Model { puzzles: Puzzles, tabs: List<ModelTab> }

type Move = add_phrase | switch | follow_link | delete | undo | redo | reload

fn titled(name: Str) -> Draft {
  var named = drafted("ka", "")
  named.title = name
  named
}

fn changed_titles(before: Puzzles, after: Puzzles) -> List<Text> {
  (before.keys() + after.keys()).filter(name => before.get(name) != after.get(name))
}

fn Deed.covers(self, name: Text, is_deleted: Bool) -> Bool {
  changed_titles(@before.puzzles, @after.puzzles).has(name)
    or (is_deleted and (@before.open == name or @after.open == name))
}

fn Model.take_back(edit self, at: Int, tab: BrowserTab, button: Str) {
  edit own = @tabs[at]
  deeds = if button == "Undo" { copy own.past } else { copy own.future }
  if tab.is_disabled(button) {
    expect deeds.last()?.may_be_forgotten != false
    return
  }

  tab.click(button)
  deed = deeds.last() else panic("there's nothing to take back")
  for name in changed_titles(deed.before.puzzles, deed.after.puzzles) {
    // Otherwise it has taken back another tab's work.
    expect @puzzles.get(name) == deed.after.puzzles.get(name)
    match deed.before.puzzles.get(name) {
      some(phrases) => @puzzles[name] = phrases
      none => _ = @puzzles.swap_remove(name)
    }
  }

  own.open = deed.before.open
  reversed = Deed { ..deed, before: deed.after, after: deed.before }
  if button == "Undo" {
    _ = own.past.pop()
    own.future.push(reversed)
  } else {
    _ = own.future.pop()
    own.past.push(reversed)
  }
}

// Makes the move in a tab and in the model. `fresh` is a name that hasn't been used.
fn Model.play(edit self, move: Move, at: Int, tab: BrowserTab, fresh: Text) {
  before = Sight { open: @tabs[at].open, puzzles: @puzzles }
  match move {
    :add_phrase => {
      tab.type("New phrase", fresh)
      tab.press("enter")
      @puzzles[before.open].push(fresh)
    }
    :switch => {
      name = @puzzles.keys().first_where(other => other != before.open) else return
      tab.click("Puzzles")
      tab.click("{name} ({@puzzles[name].size.with_noun("phrase", "phrases")})")
      @tabs[at].open = name
    }
    :follow_link => {
      tab.visit("/#{link.to_fragment(titled(fresh))}")
      @puzzles[fresh] = ["ka"]
      @tabs[at].open = fresh
    }
    :delete => {
      if @puzzles.size == 1 { return }
      delete_puzzle(tab)
      _ = @puzzles.swap_remove(before.open)
      @tabs[at].open = title(tab)
    }
    :undo => return @take_back(at, tab, "Undo")
    :redo => return @take_back(at, tab, "Redo")
    :reload => {
      tab.reload()
      @tabs[at] = ModelTab { open: before.open }
      return
    }
  }

  @tabs[at].past.push(Deed { before, after: Sight { open: @tabs[at].open, puzzles: @puzzles } })
  @tabs[at].future.clear()
}

test "whatever two tabs do in turn, each move changes just what it should" {
  set_time_limit(120s)
  var rng = random.new(each(0..8))
  start = open_blank_tab()
  start.store(:local, "shelf", json.encode(Shelf(titled("first"))))
  start.visit("/")
  tabs = [start, open_tab("/")]
  var model = Model {
    puzzles: Map.of(["first"], name => (Text(name), [Text("ka")].list())),
    tabs: List.filled(2, ModelTab { open: "first" }),
  }

  // Undo has the most ways to go wrong, and needs edits to work on.
  moves = Move.all.list() + [:add_phrase, :add_phrase, :undo, :undo, :undo, :redo]
  for turn in 0..40 {
    (at, before) = (rng.below(2), copy model.puzzles)
    tabs[at].click("Write")
    model.play(moves[rng.below(moves.size)], at, tabs[at], "w{turn}")

    edit other = model.tabs[1 - at]
    for name in changed_titles(before, model.puzzles) {
      is_deleted = not model.puzzles.has(name)
      if is_deleted and other.open == name { other.open = title(tabs[1 - at]) }
      if (other.past + other.future).any(deed => deed.covers(name, is_deleted)) {
        for edit deed in other.past { deed.may_be_forgotten = true }
        for edit deed in other.future { deed.may_be_forgotten = true }
      }
    }

    for place, tab in tabs {
      tab.click("Write")
      expect title(tab) == model.tabs[place].open
      phrases = tab.texts(css(".cut-word")).map(letters => letters.replace(" ", ""))
      expect phrases == model.puzzles[title(tab)]
    }
  }
}

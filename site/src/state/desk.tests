import json
import random
import test_tabs { BrowserTab, css, open_blank_tab, open_tab, role, wait }
import ../acting { delete_puzzle, enter, link_to, open_draft, open_example, open_saved, open_shelf }
import ../reading { drawn }
import ../writing/examples { Example }
import ../writing/samples { drafted }

with test_tabs

fn title(tab: BrowserTab) -> Text { tab.texts(css(".stage-bar h2")).join(" ") }

// The open puzzle's title and its first phrase. It leaves the tab at the Write stage.
fn shown(tab: BrowserTab) -> Text {
  tab.click("Write")
  "{title(tab)}: {tab.value("Phrase 1")}"
}

fn respell(tab: BrowserTab, text: Str) {
  tab.click("Write")
  tab.type("Phrase 1", text)
}

fn says_deleted(tab: BrowserTab) -> Bool { tab.has_text(css("body"), "deleted in another tab") }

test "each tab keeps its own puzzle and its own Undo" {
  first = open_tab("/")
  open_example(first, "Swahili")
  respell(first, "ni-na-imba")
  second = open_draft(Example.kesh.draft())
  respell(second, "homa")
  expect shown(first) == "Swahili: ni-na-imba"
  first.click("Undo")
  expect shown(first) == "Swahili: ni-na-cheza"

  for tab in [first, second] { tab.reload() }
  expect shown(first) == "Swahili: ni-na-cheza" and shown(second) == "Kesh: homa"
}

test "two tabs build on each other's changes, and neither can undo the other's" {
  (first, second) = (open_tab("/"), open_tab("/"))
  acting.pair(first, "1. namula", "H. my boat")
  acting.pair(second, "7. natoko", "E. my house")
  expect drawn(first, "paired") == ["1–H", "7–E"] and first.is_disabled("Undo")
}

test "two tabs on one puzzle share its edits, and one says so when the other deletes it" {
  first = open_tab("/")
  open_example(first, "Kesh")
  second = open_tab("/")
  respell(first, "homa")
  expect shown(second) == "Kesh: homa"

  delete_puzzle(second)
  wait(1m)
  expect says_deleted(first) and not says_deleted(second)
  expect shown(first) == "Tavuli: na-mula" and first.is_disabled("Undo")
}

test "lines that she hasn't added aren't erased by writing another puzzle in another tab" {
  first = open_tab("/")
  first.click("Write")
  first.type("New phrase", "ka")
  second = open_draft(Example.kesh.draft())
  second.click("Write")
  expect second.value("New phrase") == "ka"
  second.type("New phrase", "mu")
  second.click("Add phrase")
  expect first.value("New phrase") == "ka"
  first.reload()
  first.click("Write")
  expect first.value("New phrase") == "ka" and second.value("New phrase") == ""
}

fn listed(tab: BrowserTab) -> List<Text> {
  tab.click("Puzzles")
  names = tab.texts(role(:menuitemradio)).map(item => Text(item.cut(' ').0))
  tab.press("escape")
  names
}

test "a new tab starts on the puzzle last opened, whichever was last edited or reloaded" {
  first = open_tab("/")
  second = open_draft(Example.kesh.draft())
  respell(first, "ka")
  first.reload()
  third = open_tab("/")
  expect title(first) == "Tavuli" and title(third) == "Kesh"

  open_saved(first, "Tavuli (12 phrases)")
  third.reload()
  expect [open_tab("/"), second, third].map(tab => title(tab)) == ["Tavuli", "Kesh", "Kesh"]
  expect first.is_disabled("Undo")
}

test "another tab's work leaves this one's pick, its stopped search, its Undo and its Redo" {
  first = open_tab("/")
  open_example(first, "Babel")
  first.reload()
  for step in ["3. dim", "C. fire", "1. ash", "A. water", "Undo", "Stop", "2. belu"] {
    first.click(step)
  }

  before = first.screen()
  second = open_draft(Example.kesh.draft())
  respell(second, "homa")
  open_saved(second, "Tavuli (12 phrases)")
  delete_puzzle(second)
  expect first.screen() == before and first.is_enabled("Undo") and first.is_enabled("Redo")
}

test "a tab that was away when its puzzle was deleted says so when it's back" {
  first = open_tab("/")
  open_example(first, "Kesh")
  first.store(:local, "shelf", json.encode(Shelf(titled("Other"))), is_heard: false)
  first.reload()
  expect says_deleted(first) and shown(first) == "Other: ka"
}

type Unheard = edit_to_another | edit_to_this | deletion

// To a tab, this is how it looks when another has saved at the same moment.
test "an edit or an Undo erases nothing that the tab has yet to hear of" {
  tab = open_shelf([titled("Other"), titled("Own")])
  respell(tab, "mu")
  tab.type("New phrase", "ri")

  unheard = Unheard.all[each(0..Unheard.all.size)]
  var newest = Shelf.read(tab.stored(:local, "shelf") else "") else panic("it's saved")
  id = if unheard == :edit_to_another { 0 } else { 1 }
  was = newest.get(id) else panic("it's on the shelf")
  expect newest.apply(
    if unheard == :deletion { newest.deleting(id, 2) } else { :rewrite(id, was, titled("Theirs")) }
  )
  tab.store(:local, "shelf", json.encode(newest), is_heard: false)

  button = each("Add phrase", "Undo")
  tab.click(button)
  kept = Shelf.read(tab.stored(:local, "shelf") else "") else panic("it's saved")
  expect tab.has_text(css("body"), overtaken) == (unheard != :edit_to_another)
  if unheard == :edit_to_another {
    expect kept.drafts[0] == titled("Theirs")
    expect kept.drafts[1].phrases.map(it => it.text).join(" ")
      == if button == "Undo" { "ka" } else { "mu ri" }
  } else {
    expect kept == newest and tab.value("New phrase") == "ri"
  }
}

test "a run of typing is undone in one step" {
  tab = open_tab("/")
  tab.click("Write")
  for text in ["na-mul", "na-mu", "na-m"] { tab.type("Phrase 1", text) }
  tab.type("Translation A", "thy bird")
  tab.click("Undo")
  expect tab.value("Translation A") == "your bird" and tab.value("Phrase 1") == "na-m"
  tab.click("Undo")
  expect tab.value("Phrase 1") == "na-mula" and tab.is_disabled("Undo")
}

test "Undo puts a deleted puzzle back in its place, and takes away the blank that stood in" {
  tab = open_tab("/")
  open_example(tab, "Kesh")
  open_saved(tab, "Tavuli (12 phrases)")
  for _ in 0..2 { delete_puzzle(tab) }
  expect listed(tab) == ["Untitled"]
  for _ in 0..2 { tab.click("Undo") }
  expect listed(tab) == ["Tavuli", "Kesh"] and title(tab) == "Tavuli" and not says_deleted(tab)
}

test "the last 200 changes can be undone" {
  set_time_limit(120s)
  tab = open_draft(titled("Own"))
  tab.click("Write")
  for _ in 0..200 { tab.click("Pieces may share a meaning") }
  for _ in 0..200 { tab.click("Undo") }
  expect tab.is_disabled("Undo") and title(tab) == "Own"
}

test "puzzles can be opened and undone when the browser can't save" {
  tab = open_tab("/")
  tab.set_storage_full(true)
  open_example(tab, "Kesh")
  respell(tab, "homa")
  expect shown(tab) == "Kesh: homa"
  for _ in 0..2 { tab.click("Undo") }
  expect shown(tab) == "Tavuli: na-mula" and not says_deleted(tab)
}

// In the model, each puzzle has a title of its own, and is a list of phrases.
type Puzzles = Map<Text, List<Text>>
data Sight { open: Text, puzzles: Puzzles }
data Deed { before: Sight, after: Sight, may_be_forgotten: Bool = false }
data ModelTab { open: Text, past: List<Deed> = [], future: List<Deed> = [] }
data Model { puzzles: Puzzles, tabs: List<ModelTab> }

type Move = add_phrase | switch | follow_link | delete | undo | redo | reload

fn titled(name: Str) -> Draft {
  var named = drafted("ka", "")
  named.title = name
  named
}

fn changed_titles(before: Puzzles, after: Puzzles) -> List<Text> {
  Set.of(before.keys() + after.keys()).keys().filter(name => before.get(name) != after.get(name))
}

fn Deed.covers(self, name: Text, is_deleted: Bool) -> Bool {
  changed_titles(@before.puzzles, @after.puzzles).has(name)
    or (is_deleted and (@before.open == name or @after.open == name))
}

fn Model.take_back(edit self, at: Int, tab: BrowserTab, button: Str) {
  edit own = @tabs[at]
  deeds = if button == "Undo" { copy own.past } else { copy own.future }
  if tab.is_disabled(button) {
    expect deeds.last()?.may_be_forgotten != false
    return
  }

  tab.click(button)
  deed = deeds.last() else panic("there's nothing to take back")
  for name in changed_titles(deed.before.puzzles, deed.after.puzzles) {
    // Otherwise it has taken back another tab's work.
    expect @puzzles.get(name) == deed.after.puzzles.get(name)
    match deed.before.puzzles.get(name) {
      some(phrases) => @puzzles[name] = phrases
      none => _ = @puzzles.swap_remove(name)
    }
  }

  own.open = deed.before.open
  reversed = Deed { ..deed, before: deed.after, after: deed.before }
  if button == "Undo" {
    _ = own.past.pop()
    own.future.push(reversed)
  } else {
    _ = own.future.pop()
    own.past.push(reversed)
  }
}

// Makes the move in a tab and in the model. `fresh` is a name that hasn't been used.
fn Model.play(edit self, move: Move, at: Int, tab: BrowserTab, fresh: Text) {
  before = Sight { open: @tabs[at].open, puzzles: @puzzles }
  match move {
    :add_phrase => {
      enter(tab, "New phrase", fresh)
      @puzzles[before.open].push(fresh)
    }
    :switch => {
      name = @puzzles.keys().first_where(other => other != before.open) else return
      open_saved(tab, "{name} ({@puzzles[name].size.with_noun("phrase", "phrases")})")
      @tabs[at].open = name
    }
    :follow_link => {
      tab.visit(link_to(titled(fresh)))
      @puzzles[fresh] = ["ka"]
      @tabs[at].open = fresh
    }
    :delete => {
      if @puzzles.size == 1 { return }
      delete_puzzle(tab)
      _ = @puzzles.swap_remove(before.open)
      @tabs[at].open = title(tab)
    }
    :undo => return @take_back(at, tab, "Undo")
    :redo => return @take_back(at, tab, "Redo")
    :reload => {
      tab.reload()
      @tabs[at] = ModelTab { open: before.open }
      return
    }
  }

  @tabs[at].past.push(Deed { before, after: Sight { open: @tabs[at].open, puzzles: @puzzles } })
  @tabs[at].future.clear()
}

test "whatever two tabs do in turn, each move changes just what it should" {
  set_time_limit(120s)
  var rng = random.new(each(0..8))
  start = open_blank_tab()
  start.store(:local, "shelf", json.encode(Shelf(titled("first"))))
  start.visit("/")
  tabs = [start, open_tab("/")]
  var model = Model {
    puzzles: Map.of(["first"], name => (Text(name), [Text("ka")].list())),
    tabs: List.filled(2, ModelTab { open: "first" }),
  }

  // Undo has the most ways to go wrong, and needs edits to work on.
  moves = Move.all.list() + [:add_phrase, :add_phrase, :undo, :undo, :undo, :redo]
  for turn in 0..40 {
    (at, before) = (rng.below(2), copy model.puzzles)
    tabs[at].click("Write")
    model.play(moves[rng.below(moves.size)], at, tabs[at], "w{turn}")

    edit other = model.tabs[1 - at]
    for name in changed_titles(before, model.puzzles) {
      is_deleted = not model.puzzles.has(name)
      if is_deleted and other.open == name { other.open = title(tabs[1 - at]) }
      if (other.past + other.future).any(deed => deed.covers(name, is_deleted)) {
        for edit deed in other.past { deed.may_be_forgotten = true }
        for edit deed in other.future { deed.may_be_forgotten = true }
      }
    }

    for place, tab in tabs {
      tab.click("Write")
      expect title(tab) == model.tabs[place].open
      phrases = tab.texts(css(".cut-word")).map(letters => letters.replace(" ", ""))
      expect phrases == model.puzzles[title(tab)]
    }
  }
}

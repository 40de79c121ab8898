// The puzzle as its writer has it: her phrases and translations, and what she has decided about
// them.
import json { Json }
import ../rules/roles { Role }
import ./older_pages
import ./spelling
import ./translation { TagUse, Translation, has_gained, is_corrected, tidy_tags }

// Translations are lettered from A to Z.
pub const max_rows = 26

pub data Phrase { key id: Int, text: Text }

// These hold ids, so a pair stays as it is when rows are moved.
pub data Pair { phrase: Int, translation: Int }
pub data ChosenMeaning { piece: Text, meaning: Text }

pub type Draft {
  pub title: Text = "",
  pub allows_synonyms: Bool = false,
  pub has_free_order: Bool = false,
  pub readonly phrases: List<Phrase> = [],
  pub readonly translations: List<Translation> = [],
  pub readonly pairs: List<Pair> = [],
  pub readonly chosen_meanings: List<ChosenMeaning> = [],
} where phrases.size <= max_rows and translations.size <= max_rows
  claim every later, phrase in @phrases {
    every earlier in 0..later { @phrases[earlier].id != phrase.id }
  }
  claim every later, translation in @translations {
    every earlier in 0..later { @translations[earlier].id != translation.id }
  }
  // Nothing is ever paired with two things.
  // allow(slow-guard): The page makes at most one pair for each phrase.
  claim every later, pair in @pairs {
    every earlier in 0..later { not @pairs[earlier].overlaps(pair) }
  }

pub Draft is Json { chosen_meanings as "glosses" }
pub Phrase is Json
pub Pair is Json
pub ChosenMeaning is Json

fn Pair.overlaps(self, other: Pair) -> Bool {
  @phrase == other.phrase or @translation == other.translation
}

pub fn Draft.new() -> Draft { Draft {} }

pub fn Draft.name(self) -> Text {
  if @title.is_blank() { "Untitled" } else { @title.trim() }
}

pub fn Draft.is_empty(self) -> Bool { @phrases.is_empty() and @translations.is_empty() }

// They differ at most in the writer's pairs and chosen meanings.
pub spec fn Draft.has_same_puzzle(self, other: Draft) -> Bool {
  @title == other.title
    and @allows_synonyms == other.allows_synonyms
    and @has_free_order == other.has_free_order
    and @phrases == other.phrases
    and @translations == other.translations
}

pub fn Draft.phrase_at(self, id: Int) -> Int? { @phrases.find_where(phrase => phrase.id == id) }

pub fn Draft.translation_at(self, id: Int) -> Int? {
  @translations.find_where(translation => translation.id == id)
}

// Returns the new phrase's id, or none if the list is full.
pub fn Draft.add_phrase(edit self, text: Str) -> Int? {
  if @phrases.size >= max_rows { return none }
  id = unused_id(@phrases.map(phrase => phrase.id))
  @phrases.push(Phrase { id, text })
  id
}

pub fn Draft.add_translation(edit self, text: Str, tags: List<Text>, roles: [Role] = []) -> Int? {
  require roles.is_empty() or roles.size == tags.size

  if @translations.size >= max_rows { return none }
  id = unused_id(@translations.map(translation => translation.id))
  uses = List.filled_by(tags.size, at => TagUse { tag: tags[at], role: roles.get(at) })
  @translations.push(Translation { id, text, uses })
  id
}

fn unused_id(ids: [Int]) -> Int {
  claim not ids.has(result)

  var id = 0
  while ids.has(id) { id += 1 }
  id
}

pub fn Draft.respell(edit self, id: Int, text: Str) {
  @phrases[@phrase_at(id) else return].text = text
}

pub fn Draft.reword(edit self, id: Int, text: Str) {
  // No rewording changes any row's tags, or passes them off as the tags of other words.
  claim @translations.size == old @translations.size
  claim every at, was in old @translations {
    @translations[at].uses == was.uses
      and @translations[at].text == (if was.id == id { text } else { was.text })
      and spelling.reading(@translations[at].tagged_words()) == spelling.reading(was.tagged_words())
  }

  @translations[@translation_at(id) else return].reword(text)
}

pub fn Draft.add_tags(edit self, id: Int, texts: [Text]) {
  claim @translations.size == old @translations.size
  claim every at, was in old @translations {
    row = @translations[at]
    if was.id == id { has_gained(row, was, tidy_tags(texts)) } else { row == was }
  }

  @translations[@translation_at(id) else return].add_tags(tidy_tags(texts))
}

pub fn Draft.correct_tag(edit self, id: Int, tag: Text, texts: [Text]) {
  spec entered = tidy_tags(texts)
  claim @translations.size == old @translations.size
  claim every at, was in old @translations {
    row = @translations[at]
    if was.id != id {
      row == was
    } else if was.uses.any(use => use.tag == tag) and entered.size == 1 {
      is_corrected(row, was, tag, entered[0])
    }
  }

  @translations[@translation_at(id) else return].correct_tag(tag, tidy_tags(texts))
}

pub fn Draft.give_role(edit self, id: Int, place: Int, role: Role?) {
  // Only that row changes, and it keeps its words and its tags.
  claim @translations.size == old @translations.size
  claim every at, was in old @translations {
    row = @translations[at]
    if was.id == id and 0 <= place < was.uses.size {
      row.uses[place].role == role
        and row.text == was.text
        and row.uses.map(use => use.tag) == was.uses.map(use => use.tag)
    } else {
      row == was
    }
  }

  @translations[@translation_at(id) else return].give_role(place, role)
}

pub fn Draft.clear_roles(edit self, id: Int) {
  @translations[@translation_at(id) else return].clear_roles()
}

pub fn Draft.confirm_tags(edit self, id: Int) {
  @translations[@translation_at(id) else return].confirm_tags()
}

// Puts a draft that came from outside into the form that the editor keeps. A pair with a missing
// row has to go, or the next row that's added could get that id, and the pair with it.
pub fn Draft.tidy(edit self) {
  for edit row in @translations { row.tidy() }
  @pairs = @pairs.filter(pair => {
    @phrase_at(pair.phrase) is not none and @translation_at(pair.translation) is not none
  })

  @chosen_meanings = older_pages.without_marks(@chosen_meanings, @phrases)
}

pub fn Draft.remove_phrase(edit self, id: Int) {
  @phrases.retain(phrase => phrase.id != id)
  @pairs.retain(pair => pair.phrase != id)
}

pub fn Draft.remove_translation(edit self, id: Int) {
  @translations.retain(translation => translation.id != id)
  @pairs.retain(pair => pair.translation != id)
}

// Puts the rows in the order of these ids.
pub fn Draft.order_phrases(edit self, ids: [Int]) {
  @phrases.sort_by(phrase => ids.find(phrase.id) else ids.size)
}

pub fn Draft.order_translations(edit self, ids: [Int]) {
  @translations.sort_by(translation => ids.find(translation.id) else ids.size)
}

// The new pair takes the place of any that either of them was in.
pub fn Draft.pair(edit self, phrase: Int, translation: Int) {
  claim @pairs.has(Pair { phrase, translation })
  claim every other in old @pairs {
    other.phrase == phrase or other.translation == translation or @pairs.has(other)
  }

  @pairs.retain(pair => pair.phrase != phrase and pair.translation != translation)
  @pairs.push(Pair { phrase, translation })
}

pub fn Draft.unpair(edit self, phrase: Int) { @pairs.retain(pair => pair.phrase != phrase) }

// Decides what a piece means, or with none leaves it open again.
pub fn Draft.choose_meaning(edit self, piece: Str, meaning: Str?) {
  @chosen_meanings.retain(choice => spelling.key(choice.piece) != spelling.key(piece))
  if meaning is some(chosen) {
    @chosen_meanings.push(ChosenMeaning { piece, meaning: chosen })
  }
}

pub fn Draft.clear_meanings(edit self) { @chosen_meanings.clear() }

pub fn Draft.clear_answer(edit self) {
  @pairs.clear()
  @chosen_meanings.clear()
}

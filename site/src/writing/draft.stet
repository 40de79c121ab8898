// The puzzle as its writer has it: her phrases and translations, and what she has decided about
// them.
import json { Json }
import ../rules/puzzle { numbers_below }
import ../rules/roles { Role }
import ./spelling

// Translations are lettered from A to Z.
pub const max_rows = 26

pub data Phrase { key id: Int, text: Text }

pub data Translation {
  key id: Int,
  text: Text,
  tags: List<Text>,
  // Once it's reworded, the words that it had when it was added or its tags were last looked at.
  reworded_from: Text? = none,
  // It's empty if no tag has a role, and otherwise has an entry for each tag.
  roles: List<Role?> = [],
}

// These hold ids, so a pair stays as it is when rows are moved.
pub data Pair { phrase: Int, translation: Int }
pub data ChosenMeaning { piece: Text, meaning: Text }

pub type Draft {
  pub title: Text = "",
  pub allows_synonyms: Bool = false,
  pub has_free_order: Bool = false,
  pub readonly phrases: List<Phrase> = [],
  pub readonly translations: List<Translation> = [],
  pub readonly pairs: List<Pair> = [],
  pub readonly chosen_meanings: List<ChosenMeaning> = [],
} where phrases.size <= max_rows and translations.size <= max_rows
  claim every later, phrase in @phrases {
    every earlier in 0..later { @phrases[earlier].id != phrase.id }
  }
  claim every later, translation in @translations {
    every earlier in 0..later { @translations[earlier].id != translation.id }
  }
  // Nothing is ever paired with two things.
  // allow(slow-guard): The page makes at most one pair for each phrase.
  claim every later, pair in @pairs {
    every earlier in 0..later { not @pairs[earlier].overlaps(pair) }
  }

pub Draft is Json { chosen_meanings as "glosses" }
pub Phrase is Json
pub Translation is Json
pub Pair is Json
pub ChosenMeaning is Json

fn Pair.overlaps(self, other: Pair) -> Bool {
  @phrase == other.phrase or @translation == other.translation
}

pub fn Translation.tagged_words(self) -> Text { @reworded_from else @text }

pub fn Translation.needs_checking(self) -> Bool {
  claim result == (spelling.reading(@text) != spelling.reading(@tagged_words()))

  @reworded_from is some(words) and spelling.reading(@text) != spelling.reading(words)
}

pub fn Translation.role_of(self, tag: Int) -> Role? { try @roles.get(tag) }

// Whether each of its tags has a role. Until then, the search treats it as a row with none.
pub fn Translation.has_all_roles(self) -> Bool {
  not @tags.is_empty() and @roles.size == @tags.size and @roles.all(role => role is not none)
}

pub fn Translation.lacks_a_role(self) -> Bool { not @roles.is_empty() and not @has_all_roles() }

fn Translation.keep_roles(edit self, roles: List<Role?>) {
  @roles = if roles.all(role => role is none) { [] } else { roles }
}

pub fn Draft.new() -> Draft { Draft {} }

pub fn Draft.name(self) -> Text {
  if @title.is_blank() { "Untitled" } else { @title.trim() }
}

pub fn Draft.is_empty(self) -> Bool { @phrases.is_empty() and @translations.is_empty() }

// They differ at most in the writer's pairs and chosen meanings.
pub spec fn Draft.has_same_puzzle(self, other: Draft) -> Bool {
  @title == other.title
    and @allows_synonyms == other.allows_synonyms
    and @has_free_order == other.has_free_order
    and @phrases == other.phrases
    and @translations == other.translations
}

pub fn Draft.phrase_at(self, id: Int) -> Int? { @phrases.find_where(phrase => phrase.id == id) }

pub fn Draft.translation_at(self, id: Int) -> Int? {
  @translations.find_where(translation => translation.id == id)
}

// Returns the new phrase's id, or none if the list is full.
pub fn Draft.add_phrase(edit self, text: Str) -> Int? {
  if @phrases.size >= max_rows { return none }
  id = unused_id(@phrases.map(phrase => phrase.id))
  @phrases.push(Phrase { id, text })
  id
}

pub fn Draft.add_translation(edit self, text: Str, tags: List<Text>, roles: [Role] = []) -> Int? {
  require roles.is_empty() or roles.size == tags.size

  if @translations.size >= max_rows { return none }
  id = unused_id(@translations.map(translation => translation.id))
  @translations.push(Translation { id, text, tags, roles: roles.map(role => some(role)) })
  id
}

fn unused_id(ids: [Int]) -> Int {
  claim not ids.has(result)

  var id = 0
  while ids.has(id) { id += 1 }
  id
}

pub fn Draft.respell(edit self, id: Int, text: Str) {
  @phrases[@phrase_at(id) else return].text = text
}

pub fn Draft.reword(edit self, id: Int, text: Str) {
  // No rewording changes any row's tags, or passes them off as the tags of other words.
  claim @translations.size == old @translations.size
  claim every at, was in old @translations {
    @translations[at].tags == was.tags
      and @translations[at].roles == was.roles
      and @translations[at].text == (if was.id == id { text } else { was.text })
      and spelling.reading(@translations[at].tagged_words()) == spelling.reading(was.tagged_words())
  }

  edit row = @translations[@translation_at(id) else return]
  row.reworded_from = row.tagged_words()
  row.text = text

  // A draft whose words are back as they were equals the one that it was.
  if not row.needs_checking() { row.reworded_from = none }
}

// Each text that isn't blank is one more use of its tag, whether or not the row has that already.
pub fn Draft.add_tags(edit self, id: Int, texts: [Text]) {
  claim @translations.size == old @translations.size
  claim every at, was in old @translations {
    row = @translations[at]
    if was.id == id { has_gained(row, was, tidy_tags(texts)) } else { row == was }
  }

  @translations[@translation_at(id) else return].add_uses(tidy_tags(texts))
}

// Each use of the tag becomes what she entered, and keeps its role. That's several tags if she
// pasted a list, and none if she removed it.
pub fn Draft.correct_tag(edit self, id: Int, tag: Text, texts: [Text]) {
  spec entered = tidy_tags(texts)
  claim @translations.size == old @translations.size
  claim every at, was in old @translations {
    row = @translations[at]
    if was.id != id {
      row == was
    } else if was.tags.has(tag) and entered.size == 1 {
      is_corrected(row, was, tag, entered[0])
    }
  }

  edit row = @translations[@translation_at(id) else return]
  var tags = tidy_tags(texts)
  if tags.find_where(it => spelling.key(it) == spelling.key(tag)) is some(at) {
    // The tag itself stays as it is, and whatever came with it is new.
    _ = tags.remove(at)
    row.add_uses(tags)
  } else if row.tags.has(tag) {
    row.replace_uses(tag, tags)
  } else {
    // Another tab has taken it away since she opened it.
    row.add_uses(tags)
  }
}

// Every use is still there with its role, and the new ones follow, with none.
spec fn has_gained(row: Translation, was: Translation, tags: [Text]) -> Bool {
  row.text == was.text
    and row.tags.size == was.tags.size + tags.size
    and (every at, tag in was.tags { row.tags[at] == tag and row.role_of(at) == was.role_of(at) })
    and (every at, tag in tags {
      spelling.key(row.tags[was.tags.size + at]) == spelling.key(tag)
        and row.role_of(was.tags.size + at) is none
    })
    and if tags.is_empty() { row == was } else { not row.needs_checking() }
}

// Every use is still there with its role, and those of `from` are now uses of `to`.
spec fn is_corrected(row: Translation, was: Translation, from: Text, to: Text) -> Bool {
  row.text == was.text
    and row.tags.size == was.tags.size
    and (every at, tag in was.tags {
      row.role_of(at) == was.role_of(at)
        and if tag == from {
          spelling.key(row.tags[at]) == spelling.key(to)
        } else {
          row.tags[at] == tag
        }
    })
    and if spelling.key(from) == spelling.key(to) { row == was } else { not row.needs_checking() }
}

fn Translation.add_uses(edit self, tags: [Text]) {
  if tags.is_empty() { return }
  @keep_roles(List.filled_by(@tags.size, at => @role_of(at)) + List.filled(tags.size, none))
  @tags.append(tags.map(tag => @spelling_of(tag)))
  @reworded_from = none
}

// The other tags stay where they are, since the guess at their roles goes by that.
fn Translation.replace_uses(edit self, gone: Text, by: [Text]) {
  claim @id == old @id
  claim if by.size == 1 and spelling.key(by[0]) != spelling.key(gone) {
    is_corrected(self, old self, gone, by[0])
  }

  var tags = List<Text>(), roles = List<Role?>()
  for at, tag in @tags {
    invariant if by.size == 1 {
      tags.size == at and roles.size == at and every done in 0..at {
        roles[done] == @role_of(done)
          and tags[done] == (if @tags[done] == gone { @spelling_of(by[0]) } else { @tags[done] })
      }
    }

    new = if tag == gone { by.map(it => @spelling_of(it)) } else { [tag] }
    roles.append(List.filled(new.size, @role_of(at)))
    tags.append(new)
  }

  @tags = tags
  @keep_roles(roles)
  @reworded_from = none
}

// A tag that the row has is spelled as it is there, so that its uses share a chip.
fn Translation.spelling_of(self, tag: Text) -> Text {
  @tags.first_where(other => spelling.key(other) == spelling.key(tag)) else tag
}

// `tag` is a place in the row's tags. The first verb makes a guess at the other tags' roles too.
pub fn Draft.give_role(edit self, id: Int, tag: Int, role: Role?) {
  // Only that row changes, and it keeps its words and its tags.
  claim @translations.size == old @translations.size
  claim every at, was in old @translations {
    row = @translations[at]
    if was.id == id and 0 <= tag < was.tags.size {
      row.role_of(tag) == role and row.text == was.text and row.tags == was.tags
    } else {
      row == was
    }
  }

  edit row = @translations[@translation_at(id) else return]
  if not 0 <= tag < row.tags.size or row.role_of(tag) == role { return }

  is_guess = role == :verb and row.roles.is_empty()
  roles: List<Role?> = List.filled_by(row.tags.size, at => {
    if at == tag { return role }
    if not is_guess { return row.role_of(at) }
    if at < tag { :subject } else { :object }
  })

  row.keep_roles(roles)
  row.reworded_from = none
}

pub fn Draft.clear_roles(edit self, id: Int) {
  edit row = @translations[@translation_at(id) else return]
  if not row.roles.is_empty() { row.reworded_from = none }
  row.roles.clear()
}

pub fn Draft.confirm_tags(edit self, id: Int) {
  @translations[@translation_at(id) else return].reworded_from = none
}

fn tidy_tags(tags: [Text]) -> List<Text> {
  tags.map(tag => spelling.name(tag)).filter(tag => not tag.is_empty())
}

// Puts a draft that came from outside into the form that the editor keeps. A pair with a missing
// row has to go, or the next row that's added could get that id, and the pair with it.
pub fn Draft.tidy(edit self) {
  for edit row in @translations {
    if not row.roles.is_empty() {
      kept = numbers_below(row.tags.size).filter(at => not spelling.name(row.tags[at]).is_empty())
      row.keep_roles(kept.map(at => row.role_of(at)))
    }

    row.tags = tidy_tags(row.tags)
  }

  @pairs = @pairs.filter(pair => {
    @phrase_at(pair.phrase) is not none and @translation_at(pair.translation) is not none
  })

  @chosen_meanings = without_marks(@chosen_meanings, @phrases)
}

// Older pages took a word's mark for part of its last piece, so a meaning may have been chosen for
// "lo.". It goes to "lo", unless that has one of its own.
fn without_marks(take chosen: List<ChosenMeaning>, phrases: [Phrase]) -> List<ChosenMeaning> {
  if chosen.is_empty() { return chosen }
  words = phrases.flat_map(phrase => spelling.written_words(phrase.text))
  for word in words {
    if word.mark.is_empty() { continue }
    piece = word.pieces.last() else continue
    marked = spelling.key(piece + word.mark)
    at = chosen.find_where(choice => spelling.key(choice.piece) == marked) else continue
    if words.any(it => it.pieces.any(other => spelling.key(other) == marked)) { continue }
    if chosen.any(choice => spelling.key(choice.piece) == spelling.key(piece)) { continue }
    chosen[at].piece = spelling.name(piece)
  }

  chosen
}

pub fn Draft.remove_phrase(edit self, id: Int) {
  @phrases.retain(phrase => phrase.id != id)
  @pairs.retain(pair => pair.phrase != id)
}

pub fn Draft.remove_translation(edit self, id: Int) {
  @translations.retain(translation => translation.id != id)
  @pairs.retain(pair => pair.translation != id)
}

// Puts the rows in the order of these ids.
pub fn Draft.order_phrases(edit self, ids: [Int]) {
  @phrases.sort_by(phrase => ids.find(phrase.id) else ids.size)
}

pub fn Draft.order_translations(edit self, ids: [Int]) {
  @translations.sort_by(translation => ids.find(translation.id) else ids.size)
}

// The new pair takes the place of any that either of them was in.
pub fn Draft.pair(edit self, phrase: Int, translation: Int) {
  claim @pairs.has(Pair { phrase, translation })
  claim every other in old @pairs {
    other.phrase == phrase or other.translation == translation or @pairs.has(other)
  }

  @pairs.retain(pair => pair.phrase != phrase and pair.translation != translation)
  @pairs.push(Pair { phrase, translation })
}

pub fn Draft.unpair(edit self, phrase: Int) { @pairs.retain(pair => pair.phrase != phrase) }

// Decides what a piece means, or with none leaves it open again.
pub fn Draft.choose_meaning(edit self, piece: Str, meaning: Str?) {
  @chosen_meanings.retain(choice => spelling.key(choice.piece) != spelling.key(piece))
  if meaning is some(chosen) {
    @chosen_meanings.push(ChosenMeaning { piece, meaning: chosen })
  }
}

pub fn Draft.clear_meanings(edit self) { @chosen_meanings.clear() }

pub fn Draft.clear_answer(edit self) {
  @pairs.clear()
  @chosen_meanings.clear()
}

// One translation: its words, its tags and their roles, and the edits that she can make to them.
import json { Json }
import ../rules/roles { Role }
import ./spelling

// A tag that's needed twice has two uses, each with a role of its own.
pub data TagUse { tag: Text, role: Role? = none }

pub data Translation {
  key id: Int,
  text: Text,
  uses: List<TagUse>,
  // Once it's reworded, the words that it had when it was added or its tags were last looked at.
  reworded_from: Text? = none,
}

// How it's saved and linked. `roles` is empty if no tag has one, as it was before there were roles.
pub data SavedTranslation {
  key id: Int,
  text: Text,
  tags: List<Text>,
  reworded_from: Text? = none,
  roles: List<Role?> = [],
}

pub SavedTranslation is Json

pub Translation is StandIn {
  fn stand_in(self) -> SavedTranslation { @as_saved() }

  fn from_stand_in(take saved: SavedTranslation) -> Translation? { saved.opened() }
}

fn Translation.as_saved(self) -> SavedTranslation {
  claim result.opened() == self

  SavedTranslation {
    id: @id,
    text: @text,
    tags: @tags(),
    reworded_from: @reworded_from,
    roles: if @has_any_role() { @roles() } else { [] },
  }
}

// A link that was made by hand may list too few roles, or too many.
fn SavedTranslation.opened(self) -> Translation {
  uses = List.filled_by(@tags.size, at => TagUse { tag: @tags[at], role: @roles.get(at) else none })
  Translation { id: @id, text: @text, uses, reworded_from: @reworded_from }
}

pub fn Translation.tags(self) -> List<Text> { @uses.map(use => use.tag) }

pub fn Translation.roles(self) -> List<Role?> { @uses.map(use => use.role) }

pub fn Translation.has_any_role(self) -> Bool { @uses.any(use => use.role is not none) }

// Whether each of its tags has a role. Until then, the search treats it as a row with none.
pub fn Translation.has_all_roles(self) -> Bool {
  not @uses.is_empty() and @uses.all(use => use.role is not none)
}

pub fn Translation.lacks_a_role(self) -> Bool { @has_any_role() and not @has_all_roles() }

pub fn Translation.tagged_words(self) -> Text { @reworded_from else @text }

pub fn Translation.needs_checking(self) -> Bool {
  claim result == (spelling.reading(@text) != spelling.reading(@tagged_words()))

  @reworded_from is some(words) and spelling.reading(@text) != spelling.reading(words)
}

pub fn Translation.reword(edit self, text: Str) {
  @reworded_from = @tagged_words()
  @text = text

  // A draft whose words are back as they were equals the one that it was.
  if not @needs_checking() { @reworded_from = none }
}

pub fn Translation.confirm_tags(edit self) { @reworded_from = none }

// Each tag is one more use, whether or not the row has it already.
pub fn Translation.add_tags(edit self, tags: [Text]) {
  if tags.is_empty() { return }
  @uses.append(tags.map(tag => TagUse { tag: @spelling_of(tag) }))
  @confirm_tags()
}

// Each use of the tag becomes what she entered, and keeps its role. That's several tags if she
// pasted a list, and none if she removed it.
pub fn Translation.correct_tag(edit self, tag: Text, take entered: List<Text>) {
  if entered.find_where(it => spelling.key(it) == spelling.key(tag)) is some(at) {
    // The tag itself stays as it is, and whatever came with it is new.
    _ = entered.remove(at)
    @add_tags(entered)
  } else if @tags().has(tag) {
    @replace_uses(tag, entered)
  } else {
    // Another tab has taken it away since she opened it.
    @add_tags(entered)
  }
}

// The other tags stay where they are, since the guess at their roles goes by that.
fn Translation.replace_uses(edit self, gone: Text, by: [Text]) {
  claim @id == old @id
  claim if by.size == 1 and spelling.key(by[0]) != spelling.key(gone) {
    is_corrected(self, old self, gone, by[0])
  }

  var uses = List<TagUse>()
  for at, use in @uses {
    invariant if by.size == 1 {
      uses.size == at and every done, was in @uses[..at] {
        uses[done] == if was.tag == gone { TagUse { ..was, tag: @spelling_of(by[0]) } } else { was }
      }
    }

    if use.tag == gone {
      uses.append(by.map(tag => TagUse { ..use, tag: @spelling_of(tag) }))
    } else {
      uses.push(use)
    }
  }

  @uses = uses
  @confirm_tags()
}

// A tag that the row has is spelled as it is there, so that its uses share a chip.
fn Translation.spelling_of(self, tag: Text) -> Text {
  @uses.first_where(use => spelling.key(use.tag) == spelling.key(tag))?.tag else tag
}

// `place` is that of a use. The first verb makes a guess at the other tags' roles too.
pub fn Translation.give_role(edit self, place: Int, role: Role?) {
  if not 0 <= place < @uses.size or @uses[place].role == role { return }
  if role == :verb and not @has_any_role() {
    for at, edit use in @uses {
      use.role = if at < place { :subject } else { :object }
    }
  }

  @uses[place].role = role
  @confirm_tags()
}

pub fn Translation.clear_roles(edit self) {
  if @has_any_role() { @confirm_tags() }
  for edit use in @uses { use.role = none }
}

// Makes the tags what they'd be if she had typed them.
pub fn Translation.tidy(edit self) {
  for edit use in @uses { use.tag = spelling.name(use.tag) }
  @uses.retain(use => not use.tag.is_empty())
}

pub fn tidy_tags(texts: [Text]) -> List<Text> {
  texts.map(text => spelling.name(text)).filter(tag => not tag.is_empty())
}

// Every use is still there with its role, and the new ones follow, with none.
pub spec fn has_gained(row: Translation, was: Translation, tags: [Text]) -> Bool {
  row.text == was.text
    and row.uses.size == was.uses.size + tags.size
    and (every at, use in was.uses { row.uses[at] == use })
    and (every at, tag in tags {
      added = row.uses[was.uses.size + at]
      spelling.key(added.tag) == spelling.key(tag) and added.role is none
    })
    and if tags.is_empty() { row == was } else { not row.needs_checking() }
}

// Every use is still there with its role, and those of `from` are now uses of `to`.
pub spec fn is_corrected(row: Translation, was: Translation, from: Text, to: Text) -> Bool {
  row.text == was.text
    and row.uses.size == was.uses.size
    and (every at, use in was.uses {
      row.uses[at].role == use.role
        and if use.tag == from {
          spelling.key(row.uses[at].tag) == spelling.key(to)
        } else {
          row.uses[at].tag == use.tag
        }
    })
    and if spelling.key(from) == spelling.key(to) { row == was } else { not row.needs_checking() }
}

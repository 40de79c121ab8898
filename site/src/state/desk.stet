// The draft that's open. Every change to it goes through `change`.
import ../writing/draft { Draft }
import ../writing/examples { Example }
import ../writing/numbering

pub var draft = Example.tavuli.draft()

pub live numbered = numbering.number(@draft)
pub live puzzle = @numbered.puzzle
pub live pins = @numbered.pins(@draft)

pub fn change(make_change: fn(edit Draft)) { make_change(edit @draft) }

// These two take places in the lists.
pub fn pair(phrase: Int, translation: Int) {
  change(draft => draft.pair(draft.phrases[phrase].id, draft.translations[translation].id))
}

pub fn unpair(phrase: Int) { change(draft => draft.unpair(draft.phrases[phrase].id)) }

pub fn open(draft: Draft) { @draft = draft }

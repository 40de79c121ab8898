// The draft that's open. Every change to it goes through `change`.
import ../writing/draft { Draft }
import ../writing/examples { Example }
import ../writing/numbering

pub var draft = Example.tavuli.draft()

pub live numbered = numbering.number(@draft)
pub live puzzle = @numbered.puzzle
pub live pins = @numbered.pins(@draft)

pub fn change(make_change: fn(edit Draft)) { make_change(edit @draft) }

// These take places in the lists.
pub fn pair(phrase: Int, translation: Int) { pair_all([(phrase, translation)]) }

pub fn pair_all(pairs: [(Int, Int)]) {
  change(draft => {
    for (phrase, translation) in pairs {
      draft.pair(draft.phrases[phrase].id, draft.translations[translation].id)
    }
  })
}

pub fn unpair(phrase: Int) { change(draft => draft.unpair(draft.phrases[phrase].id)) }

pub fn open(draft: Draft) { @draft = draft }

// What's written on the board's slips of paper: a phrase with its glosses, or a translation with
// its tags.
import ../rules/choices { Choices }
import ../rules/roles { Role }
import ../state/desk
import ../state/focus
import ../writing/spelling
import ./labels

pub view GlossedPhrase(text: Str, gloss: view(Int)) {
  <span class="words">
    for at, word in spelling.written_words(text) key at {
      <span class="word">
        for place, spelled in word.pieces key place {
          piece = desk.numbered.piece(spelled) else continue
          <span class="morpheme">
            <Piece piece={piece}>{spelled}</Piece>
            <span class="gloss">gloss(piece)</span>
          </span>
        }
        <Mark text={word.mark}/>
      </span>
    }
  </span>
}

pub view Mark(text: Str) {
  if not text.is_empty() { <span class="mark">{text}</span> }
}

pub view Piece(piece: Int, children: view()) {
  <span
    class="piece"
    class.lit={focus.lit_piece == piece}
    style.--hue={labels.hue(piece)}
    on.pointerenter={focus.light(piece)}
    on.pointerleave={focus.light(none)}
  >
    children()
  </span>
}

// Says in a word or two what a piece could mean.
pub view Gloss(meanings: [Int]) {
  names = meanings.map(meaning => desk.numbered.meanings[meaning])

  match names.size {
    0 => "?"
    1 => <b>{names[0]}</b>
    count if count == desk.puzzle.meaning_count => "?"
    2 => "{names.join("/")}"
    count => "1 of {count}"
  }
}

pub view RivalGloss(answer: Int, rival: Int) {
  names = desk.numbered.meanings

  if answer == rival {
    {names[answer]}
  } else {
    <b class="ours">{names[answer]}</b> "/" <b class="theirs">{names[rival]}</b>
  }
}

// A tag takes the color of its piece, once that's known.
pub view Tags(tags: [Int], roles: [Role?], meanings: Choices) {
  <span class="tags">
    for at, meaning in tags key at {
      piece = meanings.rows.find_where(row => row == [meaning])
      <span
        class="tag"
        class.known={piece is not none}
        class.lit={meanings.settled(focus.lit_piece else -1) == meaning}
        style.--hue={labels.hue(piece else 0)}
      >
        {desk.numbered.meanings[meaning]}
        if roles.get(at) is some(some(role)) { <i>" {role.name}"</i> }
      </span>
    }
    if tags.is_empty() { <span class="tag missing">"no tags yet"</span> }
  </span>
}

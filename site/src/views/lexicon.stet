// Every piece, with what it could still mean. The writer can choose a meaning here.
import fields
import extra/data_table
import ../rules/puzzle { occurrences }
import ../state/desk
import ../state/focus
import ./slips { Piece }

// A longer list of meanings is folded.
const most_shown = 10

pub data Entry { number: Int, piece: Text, uses: Int, meanings_left: Int }
pub Entry is fields.Fields

live entries = List.filled_by(desk.puzzle.piece_count, number => Entry {
  number,
  piece: desk.numbered.pieces[number],
  uses: occurrences(desk.puzzle.phrases.flatten(), number),
  meanings_left: focus.outlook.options.meanings.rows[number].size,
})

pub view Lexicon() {
  live columns = [
    data_table.column("piece", "Piece"),
    data_table.column("uses", "Uses"),
    data_table.column("meanings_left", "Could mean", cell_class: "wrap"),
  ]
  var query = data_table.Query { page_size: 1000 }
  live table = data_table.table(
    @entries,
    entry => entry.piece,
    @columns,
    query: @query,
    on.query: @query = value,
  )

  <section class="panel lexicon" aria-label="Pieces">
    <data_table.Table table={@table} label="Pieces" empty="There are no pieces yet." cards={false}>
      view cell(entry, field) {
        match field {
          "piece" => <Piece piece={entry.number}>{entry.piece}</Piece>
          "uses" => "{entry.uses}"
          else => <Meanings entry={entry} key={desk.open_id}/>
        }
      }
    </data_table.Table>
    <small>"Press a meaning to choose it or let it go."</small>
  </section>
}

view Meanings(entry: Entry) {
  var is_unfolded = false
  live chosen = desk.pins.meaning_of.get(entry.number)

  // A chosen meaning stays in view even if it's been ruled out, so that it can be let go.
  live meanings: List<Int> = match @chosen {
    some(meaning) => [meaning]
    none => focus.outlook.options.meanings.rows.get(entry.number) else []
  }

  // A piece about which nothing is known yet would only repeat the list of every tag.
  live is_folded = not @is_unfolded
    and (@meanings.size > most_shown
      or (@meanings.size > 3 and @meanings.size == desk.puzzle.meaning_count))

  <span class="meanings">
    if @is_folded {
      <button
        class="plain meaning-fold"
        aria-label="List what {entry.piece} could mean"
        on.click={@is_unfolded = true}
      >
        "any of {@meanings.size}…"
      </button>
    } else {
      for meaning in @meanings {
        name = desk.numbered.meanings.get(meaning) else continue
        <button
          class="plain meaning"
          class.only={@meanings.size == 1}
          aria-label="{entry.piece} means {name}"
          aria-pressed={@chosen == meaning}
          on.click={choose(entry.piece, if @chosen == meaning { none } else { name })}
        >
          {name}
        </button>
      }
    }
    if @meanings.is_empty() { <span class="danger">"nothing"</span> }
  </span>
}

fn choose(piece: Str, meaning: Str?) { desk.change(draft => draft.choose_meaning(piece, meaning)) }

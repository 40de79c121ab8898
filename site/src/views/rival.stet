// Shows how a rival solution differs from the writer's answer.
import fields
import icons { Icon }
import extra/data_table
import ../rules/puzzle { Solution }
import ../state/desk
import ../state/rivals
import ./labels
import ./slips { Piece }
import ./word_order { describe_order }

pub data Difference { number: Int, piece: Text, answer: Text, rival: Text }
pub Difference is fields.Fields

live answer_name = if rivals.is_answer_chosen { "Yours" } else { "First" }

fn differences(answer: Solution, rival: Solution) -> List<Difference> {
  var found = List<Difference>()
  for number, piece in desk.numbered.pieces {
    (ours, theirs) = (answer.meaning_of[number], rival.meaning_of[number])
    if ours == theirs { continue }
    names = desk.numbered.meanings
    found.push(Difference { number, piece, answer: names[ours], rival: names[theirs] })
  }

  found
}

fn describe_pairs(answer: Solution, rival: Solution) -> Text {
  var moved = List<Text>()
  for phrase, translation in rival.translation_of {
    if translation != answer.translation_of[phrase] { moved.push(labels.pair(phrase, translation)) }
  }

  if moved.is_empty() {
    return "The rival makes the same pairs, but reads the pieces differently."
  }

  "The rival changes {moved.size} pairs, to {moved.join(", ")}."
}

pub view RivalCard(on.compare) {
  answer = rivals.answer else return
  rival = rivals.shown else return

  <section class="panel rival" aria-label="Rival solution">
    <Heading/>
    if answer.meaning_of == rival.meaning_of {
      <p>"Every piece keeps its meaning, but some translations have the same tags."</p>
    } else {
      <Differences rows={differences(answer, rival)}/>
    }
    if describe_order(answer) is some(ours) and describe_order(rival) is some(theirs) {
      <dl class="orders">
        <dt class="ours">{@answer_name}</dt><dd>{ours}</dd>
        <dt class="theirs">"Rival"</dt><dd>{theirs}</dd>
      </dl>
    }
    <p class="moved">{describe_pairs(answer, rival)}</p>
    <button
      class="small"
      aria-pressed={rivals.compared is not none}
      on.click={
        rivals.compare(rivals.compared is none)
        on.compare()
      }
    >
      <Icon name={icons.eye}/>
      "Compare on the board"
    </button>
    <div class="row choice">
      if not rivals.is_answer_chosen {
        <button class="link" on.click={rivals.adopt(answer)}>"I mean the first"</button>
      }
      <button class="link" on.click={rivals.adopt(rival)}>"I mean the rival"</button>
    </div>
  </section>
}

view Heading() {
  <header>
    if rivals.rivals.size == 1 {
      <h2>"A rival solution"</h2>
    } else {
      <h2>"Rival {(rivals.shown_at + 1).with_commas()} of {rivals.rivals.size.with_commas()}"</h2>
      <button class="small ghost icon" aria-label="Previous rival" on.click={rivals.turn(-1)}>
        <Icon name={icons.chevron_left}/>
      </button>
      <button class="small ghost icon" aria-label="Next rival" on.click={rivals.turn(1)}>
        <Icon name={icons.chevron_right}/>
      </button>
    }
  </header>
}

view Differences(rows: List<Difference>) {
  live columns = [
    data_table.column("piece", "Piece", sortable: false),
    data_table.column("answer", @answer_name, sortable: false, cell_class: "ours"),
    data_table.column("rival", "Rival", sortable: false, cell_class: "theirs"),
  ]
  live table =
    data_table.table(rows, row => row.piece, @columns, query: data_table.Query { page_size: 1000 })

  <data_table.Table table={@table} label="Meanings that differ" cards={false}>
    view cell(row, field) {
      match field {
        "piece" => <Piece piece={row.number}>{row.piece}</Piece>
        else => "{@table.cell_text(row, field)}"
      }
    }
  </data_table.Table>
}

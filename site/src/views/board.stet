// The two lists side by side, where the writer pairs them.
import ../rules/clashes { find_clashes }
import ../rules/puzzle { Solution, numbers_below }
import ../state/desk
import ../state/focus
import ../state/rivals
import ../writing/spelling
import ./labels
import ./objections
import ./slips { Gloss, GlossedPhrase, RivalGloss, Tags }
import ./threads { Thread, Threads }

// The row that's waiting for its partner.
pub type Pick = phrase(Int) | translation(Int)

pub live clashes = find_clashes(desk.puzzle, desk.pins)

pub live threads = match rivals.compared {
  some((answer, rival)) => compare(answer, rival)
  none => numbers_below(desk.puzzle.phrases.size).filter_map(phrase => thread_from(phrase))
}

// The rival's threads come first, so the knots name its pairs.
fn compare(answer: Solution, rival: Solution) -> List<Thread> {
  var theirs = List<Thread>(), ours = List<Thread>()
  for phrase, translation in answer.translation_of {
    other = rival.translation_of[phrase]
    ours.push(Thread {
      phrase,
      translation,
      kind: if other == translation { :shared } else { :answer },
    })

    if other != translation {
      theirs.push(Thread { phrase, translation: other, kind: :rival })
    }
  }

  theirs + ours
}

fn thread_from(phrase: Int) -> Thread? {
  if desk.pins.translation_of.get(phrase) is some(translation) {
    is_clashing = @clashes.any(clash => clash.phrase == phrase)
    return Thread { phrase, translation, kind: if is_clashing { :clashing } else { :paired } }
  }

  Thread { phrase, translation: try focus.outlook.forced(phrase), kind: :forced }
}

pub var picked: Pick? = none

pub fn put_down() { @picked = none }

// A pick is a place in a list, so it's forgotten when the lists change.
task forget_pick {
  restart on desk.draft

  put_down()
}

// The phrase and the translation that would be paired if this row were picked next.
fn proposal(row: Pick) -> (Int, Int)? {
  match (try @picked, row) {
    (:phrase(phrase), :translation(translation)) => (phrase, translation)
    (:translation(translation), :phrase(phrase)) => (phrase, translation)
    else => none
  }
}

// Picking a row from each list pairs them, or parts them if they were a pair.
fn pick(row: Pick) {
  rivals.compare(false)
  if proposal(row) is some((phrase, translation)) {
    is_paired = desk.pins.translation_of.get(phrase) == translation
    if is_paired { desk.unpair(phrase) } else { desk.pair(phrase, translation) }
    put_down()
  } else {
    @picked = if @picked == row { none } else { row }
  }
}

type Fit = unasked | suits | ruled_out(reason: Text)

fn fit_with_pick(row: Pick) -> Fit {
  (phrase, translation) = proposal(row) else return :unasked

  // Just after an edit, the pick may be past the end of its list.
  left = focus.outlook.options.translations.rows.get(phrase) else return :unasked
  if focus.outlook.is_dead_end or translation >= desk.puzzle.translations.size { return :unasked }
  if left.has(translation) { :suits } else { :ruled_out(objections.explain(phrase, translation)) }
}

pub view Board() {
  live rows = max(desk.draft.phrases.size, desk.draft.translations.size)
  live meanings = focus.outlook.options.meanings

  <div class="board" style.--rows={@rows}>
    <ol class="phrases" aria-label="Phrases">
      for at, phrase in desk.draft.phrases key phrase.id {
        <Slip
          row={:phrase(at)}
          label={labels.number(at)}
          text={spelling.undivided(phrase.text)}
          thread={@threads.first_where(thread => thread.phrase == at)}
        >
          <GlossedPhrase text={phrase.text}>
            view gloss(piece) {
              if rivals.compared is some((answer, rival)) {
                <RivalGloss answer={answer.meaning_of[piece]} rival={rival.meaning_of[piece]}/>
              } else {
                <Gloss meanings={@meanings.rows[piece]}/>
              }
            }
          </GlossedPhrase>
        </Slip>
      }
    </ol>
    <Threads threads={@threads} rows={@rows}/>
    <ol class="translations" aria-label="Translations">
      for at, translation in desk.draft.translations key translation.id {
        <Slip
          row={:translation(at)}
          label={labels.letter(at)}
          text={translation.text}
          thread={@threads.first_where(thread => thread.translation == at)}
        >
          <span class="english">{translation.text}</span>
          <Tags
            tags={desk.puzzle.translations[at]}
            roles={translation.roles()}
            meanings={@meanings}
          />
        </Slip>
      }
    </ol>
  </div>
}

view Slip(row: Pick, label: Str, text: Str, thread: Thread?, children: view()) {
  live fit = fit_with_pick(row)

  <li>
    <button
      class="plain slip"
      class.suits={@fit == :suits}
      class.ruled-out={@fit is :ruled_out(_)}
      data-tip={if @fit is :ruled_out(reason) { some(reason) } else { none }}
      aria-label="{label}. {text}"
      aria-description={thread.map(it => "{it.kind.name} {labels.pair(it.phrase, it.translation)}")}
      aria-pressed={@picked == row}
      on.click={pick(row)}
    >
      <span class="label">{label}</span>
      <span class="writing">children()</span>
      <span class="knot knot-{thread?.kind.name else "loose"}">
        if thread is some(tied) {
          if row is :phrase(_) {
            {labels.letter(tied.translation)}
          } else {
            {labels.number(tied.phrase)}
          }
        }
      </span>
    </button>
  </li>
}

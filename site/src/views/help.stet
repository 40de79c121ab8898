// Explains the page, and what it takes a solution to be.
import icons { Icon }
import widgets/dialog

pub view HelpButton() {
  var is_open = false

  <button
    class="ghost icon"
    aria-label="How it works"
    data-tip="How it works"
    on.click={@is_open = true}
  >
    <Icon name={icons.circle_question_mark}/>
  </button>
  if @is_open {
    <dialog.Dialog class="help" aria-label="How it works" on.close={@is_open = false}>
      <h2>"How it works"</h2>
      <ol>
        <li>
          <b>"Write. "</b>
          "Enter phrases, and divide their words into pieces. Enter translations, and give each a tag for every piece. Punctuation at the end of a word is printed, but is no part of a piece."
        </li>
        <li>
          <b>"Pair. "</b>
          "Tie phrases to translations. Each pair narrows what the pieces could mean, and dashed threads show the pairs that it forces."
        </li>
        <li>
          <b>"Mend. "</b>
          "If the evidence allows a rival solution, compare it with yours, and add the suggested phrase."
        </li>
        <li><b>"Print. "</b>"Shuffle the translations, and hand the puzzle out."</li>
      </ol>
      <h3>"What counts as a solution"</h3>
      <p>
        "Each phrase gets exactly one translation, and each piece means one tag wherever it occurs. "
        "A phrase's pieces supply all of its translation's tags, and no others. "
        "Different pieces mean different things, unless you let them share."
      </p>
      <p>
        "The search takes your pieces and tags as given, so a solver who divides your words differently may find an answer that it can't. "
        "The order in which you list tags is never evidence."
      </p>
      <h3>"Sentences and roles"</h3>
      <p>
        "To tell “dog sees cat” from “cat sees dog”, give each tag a role: subject, verb, object or other. "
        "Start with the verb, and the page takes the tags before it for the subject, and those after it for the object."
      </p>
      <p>
        "Tags with the same role are a part, such as “big dog”, which is said by whole words that stand together. "
        "All phrases put their parts in one order, which the search works out, unless you turn on “Word order is free”. "
        "The key gives that order, and the solver's sheet shows neither it nor the roles."
      </p>
      <footer><button class="primary" on.click={@is_open = false}>"Got it"</button></footer>
    </dialog.Dialog>
  }
}

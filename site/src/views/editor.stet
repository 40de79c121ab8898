// The stage at which the puzzle is written.
import ../state/desk
import ./handout { ShuffleButton }
import ./phrase_editor { PhraseEditor }
import ./translation_editor { TranslationEditor }

// The pointer finds these on the label, and the keyboard on the switch.
const synonyms_tip = "As when a suffix has two spellings"
const free_order_tip = "Each phrase may put its subject, verb and object in its own order"

pub view Editor() {
  <div class="editor">
    <div class="row settings">
      <label class="language">
        "Language"
        <input
          placeholder="Its name"
          value={desk.draft.title}
          on.input={desk.change(draft => draft.title = value, field: "title")}
        />
      </label>
      <label data-tip={synonyms_tip}>
        <input
          type="checkbox"
          role="switch"
          data-tip={synonyms_tip}
          checked={desk.draft.allows_synonyms}
          on.change={desk.change(draft => draft.allows_synonyms = checked)}
        />
        "Pieces may share a meaning"
      </label>
      <label data-tip={free_order_tip}>
        <input
          type="checkbox"
          role="switch"
          data-tip={free_order_tip}
          checked={desk.draft.has_free_order}
          on.change={desk.change(draft => draft.has_free_order = checked)}
        />
        "Word order is free"
      </label>
      <ShuffleButton/>
    </div>
    <div class="lists"><PhraseEditor/><TranslationEditor/></div>
  </div>
}

// The field under each of the editor's lists.
import unicode
import ../state/desk
import ../state/unadded
import ../writing/draft { Draft, max_rows }

// Each line becomes a row, so a whole list can be pasted. Lines that find no room stay in the
// field.
pub view RowAdder(noun: Str, example: Str, rows: Int, add_row: fn(edit Draft, Str)) {
  live text = unadded.text_in(noun) else ""

  fn add_lines() {
    lines = @text.lines().map(line => Text(unicode.trim(line))).filter(line => not line.is_empty())
    room = min(lines.size, max_rows - rows)
    is_added = desk.change(draft => {
      for line in lines[..room] { add_row(edit draft, line) }
    })

    if is_added { unadded.keep(noun, lines[room..].join("\n")) }
    Window.scroll_into_view("after-{noun}s")
  }

  if rows == 0 {
    <p class="no-rows">"Type a {noun} and press Enter, or paste several lines at once."</p>
  }
  <form class="adder" on.submit={add_lines()}>
    <textarea
      class.unentered={not @text.is_empty()}
      rows="1"
      aria-label="New {noun}"
      placeholder="New {noun}, such as {example}"
      autocapitalize="none"
      spellcheck="false"
      value={@text}
      on.input={unadded.keep(noun, value)}
      on.keydown.enter.prevent={add_lines()}
    ></textarea>
    <button aria-label="Add {noun}" disabled={@text.is_blank() or rows >= max_rows}>"Add"</button>
    if rows >= max_rows {
      <small role="status">"A puzzle holds at most {max_rows} {noun}s."</small>
    }
  </form>
  <div id="after-{noun}s"></div>
}

// Copies a link to the open puzzle, and opens one that the page was given.
import browser
import router
import widgets/toasts
import ../writing/link
import ./desk

pub action copy_link() {
  skip if running

  address = "{window.origin}{router.url.cut('#').0}#{link.to_fragment(desk.draft)}"
  if await Clipboard.write(address) {
    toasts.show("Copied a link to this puzzle, with your pairs.", kind: :success)
  } else {
    toasts.show("This browser wouldn't copy the link.", kind: :error)
  }
}

// The puzzle then leaves the address, or a reload would bring back the version before any edits.
task open_link {
  restart on router.fragment()

  if not link.is_link(router.fragment()) { return }
  if link.from_fragment(router.fragment()) is some(draft) {
    desk.open(draft)
  } else {
    toasts.show("That link is damaged, so its puzzle couldn't be opened.", kind: :error)
  }

  router.replace("/")
}

import test_tabs { css, open_tab, wait }
import ../reading { open_example, pair, verdict }

with test_tabs

test "the verdict follows the puzzle, and the writer's own pairs don't make it unambiguous" {
  tab = open_tab("/")
  expect verdict(tab) == ["Ambiguous", "The search finished, and found 2 solutions."]
  pair(tab, "1. namula", "H. my boat")
  expect verdict(tab) == ["Ambiguous", "The search finished, and found 2 solutions."]
  open_example(tab, "Swahili")
  expect verdict(tab) == ["Unambiguous", "The search finished, and found exactly one solution."]
  expect not tab.is_visible("Keep searching") and not tab.is_visible("Stop")
}

test "a long search pauses by itself, says so, and can go on" {
  tab = open_tab("/")
  open_example(tab, "Babel")
  expect verdict(tab)[0] == "Searching…"
  wait(5s)
  more = "The puzzle is ambiguous, and there may be more."
  expect verdict(tab) == ["Search interrupted", "It paused after 500 solutions. {more}"]
  tab.click("Keep searching")
  wait(5s)
  expect verdict(tab) == ["Search interrupted", "It paused after 1,000 solutions. {more}"]
}

test "a search that's stopped stays stopped, and doesn't hold up the next puzzle" {
  tab = open_tab("/")
  open_example(tab, "Babel")
  tab.click("Stop")
  stopped = verdict(tab)
  expect stopped[0] == "Search interrupted" and stopped[1].starts_with("You stopped it after ")
  wait(5s)
  expect verdict(tab) == stopped
  open_example(tab, "Kesh")
  expect verdict(tab) == ["Ambiguous", "The search finished, and found 2 solutions."]
}

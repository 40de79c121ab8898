import test_tabs { css, open_blank_tab, open_tab, role }
import ../acting { correct_tag, give_role, move_to_chromium, write }
import ../reading { chips, roles }

with test_tabs

test "a verb fills in a row's roles, she corrects them, and one press clears them" {
  tab = open_tab("/")
  write(tab, "ka", "big dog sees cat today")
  expect roles(tab, "A") == "role role role role role" and not tab.is_visible("Clear roles of A")
  give_role(tab, "A", "sees", "verb")
  expect roles(tab, "A") == "subject subject verb object object"
  give_role(tab, "A", "today", "other")
  give_role(tab, "A", "big", "no role")
  expect roles(tab, "A") == "no role subject verb object other"
  tab.click("Clear roles of A")
  expect roles(tab, "A") == "role role role role role"
  tab.click("Undo")
  expect roles(tab, "A") == "no role subject verb object other"
}

test "a tag that's used twice has a role each time, and keeps both when it's corrected" {
  tab = open_tab("/")
  write(tab, "ka", "dog plurl saw cat plurl")
  correct_tag(tab, "A", "saw", "see")
  give_role(tab, "A", "see", "verb")
  expect roles(tab, "A") == "subject subject object verb object"

  correct_tag(tab, "A", "2 × plurl", "plural")
  give_role(tab, "A", "plural 2", "other")
  tab.click("Repeat plural in A")
  tab.click("Remove: dog")
  expect chips(tab, "A") == ["3 × plural", "see", "cat"]
  expect roles(tab, "A") == "subject other no role verb object"
}

test "the keyboard reaches a role, and passes over the others on its way to the verb" {
  tab = open_tab("/")
  write(tab, "ka", "dog sees cat")
  move_to_chromium(tab)
  tab.focus("Translation A")
  for _ in 0..12 {
    if not tab.is_focused("Role of sees in A") { tab.press("tab") }
  }

  for key in ["enter", "home", "down", "enter"] { tab.press(key) }
  expect roles(tab, "A") == "subject verb object" and tab.is_focused("Role of sees in A")

  // The tags' own field takes none of the menu's keys.
  for key in ["enter", "backspace", "delete", "left", "escape"] { tab.press(key) }
  expect chips(tab, "A") == ["dog", "sees", "cat"] and roles(tab, "A") == "subject verb object"
}

test "a role is set by touch on a phone, where a chip with many of them still fits" {
  tab = open_blank_tab()
  tab.add_touch_screen()
  tab.resize(360, 800)
  tab.visit("/")
  write(tab, "ka", "big big big big big big dog sees cat")
  tab.tap("Role of sees in A")
  expect tab.bounding_box(role(:menuitemradio, "verb")).width > 100
  tab.tap(role(:menuitemradio, "verb"))
  expect roles(tab, "A") == "subject ".repeat(7) + "verb object"
  expect not tab.overflows_horizontally(css("html")) and not tab.is_focused("Tags of A")
}

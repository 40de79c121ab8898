import test_tabs { BrowserTab, css, in_row, open_tab }
import ../acting { copy_link, correct_tag, open_chip, open_example, open_key, write }
import ../reading { chips, verdict }

with test_tabs

fn with_four_rows() -> BrowserTab {
  tab = open_tab("/")
  write(tab, "ka-mi\nka\ntu-mi\nka-lo-mi", "my dog\na dog\nmy cat\nmy big dog")
  expect verdict(tab)[0] == "Unambiguous"
  tab
}

fn reworded(letter: Str) -> List<Text> {
  ["Not ready to check", "Translation {letter} was reworded. Check its tags."]
}

// The letters of the rows that are marked.
fn marked(tab: BrowserTab) -> List<Text> { tab.texts(css(".entry:has(.reworded) .label")) }

test "a reworded translation holds back the verdict, after a reload and by a link too" {
  tab = with_four_rows()
  tab.type("Translation B", "a cat")
  expect verdict(tab) == reworded("B") and open_key(tab).heading == "A possible answer"

  tab.reload()
  for each_tab in [tab, open_tab(copy_link(tab), browser: "friend")] {
    expect verdict(each_tab) == reworded("B") and open_key(each_tab).heading == "A possible answer"
    each_tab.click("Write")
    expect chips(each_tab, "B") == ["dog"]
    expect marked(each_tab) == ["B"]
  }

  correct_tag(tab, "B", "dog", "cat")
  expect chips(tab, "B") == ["cat"]
  expect marked(tab).is_empty() and verdict(tab)[0] == "No solution"
}

test "the mark goes when the tags are confirmed or the words come back, and follows Undo" {
  tab = with_four_rows()
  tab.type("Translation B", "A  Dog")
  expect verdict(tab)[0] == "Unambiguous" and marked(tab).is_empty()
  tab.type("Translation B", "the dog")
  expect verdict(tab) == reworded("B")
  tab.click("Tags are right")
  expect verdict(tab)[0] == "Unambiguous" and marked(tab).is_empty()
  tab.click("Undo")
  expect verdict(tab) == reworded("B") and marked(tab) == ["B"]
  tab.type("Translation B", "a dog")
  expect verdict(tab)[0] == "Unambiguous" and marked(tab).is_empty()
}

test "the verdict names the first reworded row, and a blank one comes before that" {
  tab = open_tab("/")
  open_example(tab, "Swahili")
  tab.click("Write")
  tab.type("Translation D", "we play")
  tab.type("Translation B", "I did play")
  expect marked(tab) == ["B", "D"] and verdict(tab) == reworded("B")
  tab.click(in_row("B was reworded.", "Tags are right"))
  expect marked(tab) == ["D"] and verdict(tab) == reworded("D")
  tab.type("Translation F", "")
  expect verdict(tab) == ["Not ready to check", "Translation F is blank."]
  tab.type("Translation F", "you cooked")
  tab.click("Tags are right")
  expect verdict(tab)[0] == "Unambiguous"
}

test "a tag that's opened and left as it was doesn't check its row, and typing it again does" {
  tab = open_tab("/")
  write(tab, "ka-mi-ka", "dog my dog")
  tab.type("Translation A", "cat my cat")
  (typed, ending) = (each("dog", "Dog"), each("enter", ",", "tab"))
  open_chip(tab, "A", "2 × dog")
  tab.type("Tags of A", typed)
  tab.press(ending)
  expect chips(tab, "A") == ["2 × dog", "my"] and marked(tab) == ["A"]

  tab.type("Tags of A", typed)
  tab.press(ending)
  expect chips(tab, "A") == ["3 × dog", "my"] and marked(tab).is_empty()
  tab.click("Undo")
  expect chips(tab, "A") == ["2 × dog", "my"] and marked(tab) == ["A"]
}

test "a suggestion that she words herself needs no checking" {
  tab = open_tab("/")
  tab.type("Its translation", "words of her own")
  for step in ["Add this phrase", "Write"] { tab.click(step) }
  expect tab.value("Translation G") == "words of her own"
  expect marked(tab).is_empty() and verdict(tab)[0] == "Unambiguous"
}

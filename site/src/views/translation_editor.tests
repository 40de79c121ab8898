import test_tabs { BrowserTab, css, open_tab }
import ../reading { copy_link, key_heading, verdict, write }

with test_tabs

fn with_four_rows() -> BrowserTab {
  tab = open_tab("/")
  write(tab, "ka-mi\nka\ntu-mi\nka-lo-mi", "my dog\na dog\nmy cat\nmy big dog")
  expect verdict(tab)[0] == "Unambiguous"
  tab
}

fn reworded(letter: Str) -> List<Text> {
  ["Not ready to check", "Translation {letter} was reworded. Check its tags."]
}

test "a reworded translation holds back the verdict, after a reload and by a link too" {
  tab = with_four_rows()
  tab.type("Translation B", "a cat")
  expect verdict(tab) == reworded("B") and key_heading(tab) == "A possible answer"

  tab.reload()
  for each_tab in [tab, open_tab(copy_link(tab), browser: "friend")] {
    expect verdict(each_tab) == reworded("B") and key_heading(each_tab) == "A possible answer"
    each_tab.click("Write")
    expect each_tab.texts(css("li:nth-child(2) .tag-name")) == ["dog"]
  }
}

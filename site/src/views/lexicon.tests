import test_tabs { BrowserTab, css, open_tab }
import ../acting { pair }
import ../reading { drawn, prompt }

with test_tabs

fn could_mean(tab: BrowserTab, piece: Str) -> List<Text> {
  tab.texts(css(".meaning[aria-label^='{piece} means']"))
}

test "each piece is listed with how often it's used and what it could mean" {
  tab = open_tab("/")
  expect tab.texts(css(".lexicon .piece"))
    == ["na", "mula", "sefi", "ri", "ki", "toko", "zan", "wenu", "sh", "obe"]
  expect tab.texts(css(".lexicon td:nth-child(2)")).join(" ") == "4 3 3 6 4 3 2 3 2 2"
  expect tab.texts(css(".meaning-fold")) == List.filled(10, Text("any of 10…"))
  tab.click("List what na could mean")
  expect could_mean(tab, "na").size == 10

  pair(tab, "1. namula", "H. my boat")
  expect could_mean(tab, "na") == ["my", "boat"]
  expect could_mean(tab, "zan")
    == ["your", "bird", "small", "house", "plural", "basket", "in", "red"]
}

test "choosing a meaning forces pairs, until it's let go" {
  tab = open_tab("/")
  tab.click("Look ahead")
  tab.click("zan means red")
  expect could_mean(tab, "mula") == ["boat"] and drawn(tab, "forced").size == 12
  tab.click("zan means red")
  expect could_mean(tab, "mula") == ["house", "boat"] and drawn(tab, "forced").size == 6
}

test "a meaning that belongs to no solution is a dead end" {
  tab = open_tab("/")
  tab.click("List what zan could mean")
  tab.click("zan means bird")
  expect prompt(tab) == "A dead end: no solution has all of your pairs and chosen meanings."
  tab.click("Clear chosen meanings")
  expect prompt(tab).starts_with("Forced: 12–F.")
}

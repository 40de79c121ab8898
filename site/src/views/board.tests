import test_tabs { css, open_tab, wait }
import ../acting { open_draft, open_example, pair, write }
import ../reading { drawn, glosses }
import ../writing/samples { drafted, two_triangles, with_roles }

with test_tabs

test "each pair narrows what its pieces could mean, and forces other pairs" {
  tab = open_tab("/")
  expect drawn(tab, "forced") == ["12–F"]
  expect glosses(tab, 4) == ["?", "?", "?"]

  pair(tab, "12. kiwenurish", "F. in your baskets")
  expect drawn(tab, "paired") == ["12–F"] and drawn(tab, "forced") == ["4–K", "8–D"]
  expect glosses(tab, 4) == ["1 of 6", "1 of 4", "1 of 4"]

  pair(tab, "D. baskets", "8. wenuri")
  expect glosses(tab, 12) == ["your/in", "plural/basket", "plural/basket", "your/in"]

  expect tab.count(css(".tag.known")) == 0

  pair(tab, "4. nawenush", "K. in my basket")
  expect tab.texts(css(".translations li:nth-child(3) .tag.known")) == ["my", "plural"]
  expect glosses(tab, 12) == ["your", "basket", "plural", "in"]
  expect drawn(tab, "forced") == ["2–I", "6–A", "10–C"]
}

test "picking a pair again parts it, and a new pair replaces an old one" {
  tab = open_tab("/")
  pair(tab, "1. namula", "H. my boat")
  pair(tab, "7. natoko", "H. my boat")
  expect drawn(tab, "paired") == ["7–H"]
  pair(tab, "7. natoko", "H. my boat")
  expect drawn(tab, "paired").is_empty()
}

test "a picked phrase shows the translations that still suit it, until Escape puts it down" {
  tab = open_tab("/")
  tab.click("1. namula")
  expect tab.texts(css(".suits .label")) == ["A", "D", "E", "H", "I"]
  tab.click("3. kitoko zan")
  expect tab.texts(css(".suits .label")) == ["B", "C", "G", "J", "K", "L"]
  tab.press("escape")
  expect tab.count(css(".suits")) == 0
  tab.click("H. my boat")
  expect drawn(tab, "paired").is_empty()
}

test "a translation that's ruled out says why" {
  tab = open_tab("/")
  pair(tab, "8. wenuri", "D. baskets")
  tab.click("2. sefiri")
  expect tab.texts(css(".suits .label")) == ["I"]
  expect tab.attribute("D. baskets", "data-tip") == "D goes with phrase 8."
  expect tab.attribute("H. my boat", "data-tip") == "No tag is left here for “ri”."
  expect tab.attribute("C. my birds", "data-tip")
    == "Here the phrase has 2 pieces, and the translation has 3 tags."
}

test "a translation is ruled out by a tag that none of the phrase's pieces could supply" {
  tab = open_tab("/")
  write(tab, "ka\nmu ri\nka mu\nka to\nka sa", "dog\ndog big\ndog dog\ndog red\ndog old")
  tab.click("Pieces may share a meaning")
  tab.click("Pair")
  pair(tab, "1. ka", "A. dog")
  pair(tab, "2. mu ri", "B. dog big")
  tab.click("3. ka mu")
  expect tab.attribute("D. dog red", "data-tip") == "No piece here could mean “red”."
}

test "a translation that would fit is ruled out if the phrase already has its own" {
  tab = open_tab("/")
  write(tab, "ka\nka\nka", "dog\nDog\ndog!")
  tab.click("Pair")
  pair(tab, "2. ka", "C. dog!")
  tab.click("2. ka")
  expect tab.attribute("A. dog", "data-tip") == "Phrase 2 goes with C."
}

test "a picked phrase says which translations the roles rule out" {
  tab = open_draft(with_roles("ka-ri sa\nka tu lo", "dog plural / sleep\ndog / see / cat"))
  tab.click("1. kari sa")
  expect tab.attribute("A. dog plural sleep", "data-tip") is none
  expect tab.attribute("B. dog see cat", "data-tip") == "B goes with phrase 2."

  other = open_draft(
    with_roles(
      "ka-ri sa\nka tu lo\nmi tu lo",
      "dog plural / sleep\ndog / see / cat\nhen / see / cat",
    )
  )
  other.click("1. kari sa")
  expect other.attribute("B. dog see cat", "data-tip") == "The roles rule this pair out."
}

// The rows are the edges of a prism. Any corner could be any other, but a side of a triangle could
// never be one of the last three edges, which join the triangles.
test "looking ahead rules out a pair that fits by itself, and says that the rest wouldn't" {
  prism = "{two_triangles}\na d\nb e\nc f"
  tab = open_draft(drafted(prism, prism))
  tab.click("Look ahead")
  wait(1s)
  tab.click("1. a b")
  expect tab.texts(css(".suits .label")) == ["A", "B", "C", "D", "E", "F"]
  expect tab.attribute("G. a d", "data-tip") == "The other rows couldn't all be paired then."
}

test "a pick doesn't survive into another puzzle" {
  tab = open_tab("/")
  tab.click("12. kiwenurish")
  open_example(tab, "Kesh")
  tab.click("C. a wolf")
  expect drawn(tab, "paired").is_empty()
}

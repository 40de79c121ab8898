import test_tabs { css, open_tab, role }
import ./reading { open_example }

with test_tabs

test "the help opens and closes" {
  tab = open_tab("/")
  tab.click("How it works")
  expect tab.is_visible("What counts as a solution")
  tab.press("escape")
  expect tab.count(role(:dialog)) == 0
}

test "every stage fits a phone, a tablet and a laptop" {
  set_time_limit(120s)
  tab = open_tab("/")
  tab.resize(each(360, 800, 1200), 800)
  for stage in ["Write", "Pair", "Print"] {
    tab.click(stage)
    expect not tab.overflows_horizontally(css("html"))
  }
}

test "random clicking and typing never breaks the page" {
  set_time_limit(120s)
  tab = open_tab("/")
  open_example(tab, "Kesh")
  tab.click(each("Write", "Pair"))
  tab.run_random_steps(80)
}

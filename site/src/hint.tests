import test_tabs { css, open_tab }
import ./chapters { chapters }
import ./steps { buy, buy_for_ada, go, patch }

with test_tabs

test "following Grandmother's hints wins any chapter at par" {
  set_time_limit(120s)
  chapter = chapters[each(0..8)]
  tab = open_tab("/")
  tab.click("Album")
  tab.click(chapter.title)
  for _ in 0..chapter.family.years() {
    if tab.is_disabled("Hint") { break }
    tab.click("Hint")
    expect tab.texts(css(".hint"))[0].contains(tab.texts(css(".lines .line"))[0])
    expect tab.texts(css(".hint"))[0].contains("You can finish with {chapter.par} coat")
    tab.click(css(".go"))
    expect tab.count(css(".hint")) == 0
    tab.click("Skip ahead")
  }

  expect tab.count(css(".ending .earned")) == 3
  expect tab.is_visible("Bought {chapter.par} · par {chapter.par}")
}

test "Grandmother says when par is out of reach, and when a year has to be taken back" {
  tab = open_tab("/")
  buy_for_ada(tab)
  tab.click("For Pip")
  tab.click("6 huge")
  go(tab, buy)
  tab.click("Patch")
  tab.click("Cora, 3 winters")
  go(tab, patch)

  tab.click("Hint")
  expect tab.texts(css(".hint button")) == ["Try 1953 again"]
  tab.click(css(".hint button"))
  expect tab.is_visible("Autumn 1953")
  tab.click("Hint")
  expect tab.texts(css(".hint"))[0].contains("The best you can do now is 2 coats bought.")
}

test "a story in which everyone is still warm can be lost, and she finds the year that lost it" {
  tab = open_tab("/")
  tab.click("Album")
  tab.click("The Parks")
  for steps in [
    ["For Theo", "blue", "6 huge"],
    ["For Joon", "yellow", "7 snug"],
    ["For Joon", "yellow", "9 roomy"],
    ["For Theo", "yellow", "9 huge"],
  ] {
    for step in steps { tab.click(step) }
    go(tab, buy)
  }

  tab.click("Hint")
  expect tab.is_visible("Autumn 1986") and tab.count(css(".ending")) == 0
  expect tab.texts(css(".hint")) == ["There’s no way through from here, dear. Try 1984 again"]

  tab.click("Try 1984 again")
  expect tab.is_visible("Autumn 1984") and tab.texts(css(".diary button")) == ["1982", "1983"]
  expect tab.is_visible("Bought 2 · par 2") and tab.count(css(".hint")) == 0
  for _ in 0..4 {
    if tab.is_disabled("Hint") { break }
    tab.click("Hint")
    expect tab.texts(css(".hint"))[0].contains("The best you can do now is 3 coats bought.")
    go(tab, css(".go"))
  }

  expect tab.is_visible("Nobody was ever cold, and you bought 3 coats. It can be done with 2.")
}

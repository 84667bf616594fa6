import test_tabs { BrowserTab, css, open_tab }
import ./steps { bring_down, buy, buy_for_ada, patch_for_bert }

with test_tabs

fn marked(tab: BrowserTab) -> List<Text> { tab.texts(css(".cousin-choice:has(.mark) .name")) }

test "choosing a color or an attic coat marks the cousins who'd refuse it" {
  tab = open_tab("/")
  expect marked(tab).is_empty()
  tab.click("yellow")
  expect marked(tab) == ["Ada"]
  expect tab.attribute("For Ada", "aria-description") == "Would refuse it"
  expect tab.attribute("For Bert", "aria-description") is none
  tab.click("brown")
  expect marked(tab) == ["Dot", "Pip"]

  tab.click("Attic")
  expect marked(tab).is_empty()
  tab.click("yellow 10, 6 winters")
  expect marked(tab) == ["Ada", "Bert", "Cora", "Dot", "Pip"]
  tab.click("For Ada")
  expect tab.is_visible("Ada never wears yellow.") and tab.is_disabled(bring_down)
}

test "a cousin who's the right size is marked if she'd keep her favorite" {
  tab = open_tab("/")
  buy_for_ada(tab)
  patch_for_bert(tab, 5)
  for step in ["Attic", "yellow 10, 6 winters"] { tab.click(step) }
  expect marked(tab) == ["Ada", "Cora", "Dot", "Pip"]
  tab.click("For Cora")
  expect tab.is_visible("Cora won’t give up a warm blue coat.")
}

test "nobody is marked for the color that stands in, since it changes with the cousin" {
  tab = open_tab("/")
  tab.click("For Ada")
  expect tab.attribute("brown", "aria-pressed") == "true" and marked(tab).is_empty()
  tab.click("For Dot")
  expect not tab.is_disabled(buy)
}

test "on a phone, the For buttons have each cousin's sizes and opinions, all on the first screen" {
  set_time_limit(120s)
  tab = open_tab("/")
  tab.resize(390, 800)
  expect tab.texts(css(".grows")) == ["8 → 9", "7 → 7", "6 → 6", "4 → 4", "3 → 4"]
  expect tab.texts(css(".loved")) == ["blue", "brown", "blue", "green", "red"]
  expect tab.texts(css(".hated")) == ["yellow", "green", "purple", "red", "brown", "brown"]
  expect tab.texts(css("[aria-label='For Dot'] .hated")) == ["red", "brown"]

  // The move's button sticks to the bottom once it's ready, and mustn't cover them.
  for steps in [["Buy", "For Bert"], ["Hint", "Attic", "yellow 10, 6 winters"]] {
    for step in steps { tab.click(step) }
    row = tab.bounding_box(css(".cousins"))
    expect row.y + row.height <= min(800.0, tab.bounding_box(css(".decision")).y)
    expect not tab.overflows_horizontally(css("html"))
  }

  tab.click("Buy")
  buy_for_ada(tab)
  expect tab.texts(css(".grows")) == ["9 → 9", "7 → 8", "6 → 8", "4 → 5", "4 → 6"]

  // The charts end with the story.
  patch_for_bert(tab, 5)
  expect tab.texts(css(".grows")) == ["9", "8", "8", "5", "6"]
}

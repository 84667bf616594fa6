import test_tabs { BrowserTab, css, open_tab }
import ./steps { bring_down, buy, buy_for_ada, patch_for_bert }

with test_tabs

fn marked(tab: BrowserTab) -> List<Text> { tab.texts(css(".cousin-choice:has(.mark) .name")) }

test "choosing a color or an attic coat marks the cousins who'd refuse it" {
  tab = open_tab("/")
  expect marked(tab).is_empty()
  tab.click("yellow")
  expect marked(tab) == ["Ada"]
  expect tab.attribute("For Ada", "aria-description") == "Would refuse it"
  expect tab.attribute("For Bert", "aria-description") is none
  tab.click("brown")
  expect marked(tab) == ["Dot", "Pip"]

  tab.click("Attic")
  expect marked(tab).is_empty()
  tab.click("yellow 10, 6 winters")
  expect marked(tab) == ["Ada", "Bert", "Cora", "Dot", "Pip"]
  tab.click("For Ada")
  expect tab.is_visible("Ada never wears yellow.") and tab.is_disabled(bring_down)
}

test "a cousin who's the right size is marked if she'd keep her favorite" {
  tab = open_tab("/")
  buy_for_ada(tab)
  patch_for_bert(tab, 5)
  for step in ["Attic", "yellow 10, 6 winters"] { tab.click(step) }
  expect marked(tab) == ["Ada", "Cora", "Dot", "Pip"]
  tab.click("For Cora")
  expect tab.is_visible("Cora won’t give up a warm blue coat.")
}

test "nobody is marked for the color that stands in, since it changes with the cousin" {
  tab = open_tab("/")
  tab.click("For Ada")
  expect tab.attribute("brown", "aria-pressed") == "true" and marked(tab).is_empty()
  tab.click("For Dot")
  expect not tab.is_disabled(buy)
}

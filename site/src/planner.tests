import test_tabs { css, open_tab }
import ./steps { bring_down, buy, buy_coats, buy_for_ada, go, open_chapter, patch, worn }

with test_tabs

test "the forecast tells the chain, and the move then does just that" {
  tab = open_tab("/")
  expect tab.is_visible("Pip will be cold unless you help.") and tab.is_disabled(buy)
  tab.click("For Ada")
  tab.click("9 roomy")
  expect tab.texts(css(".lines .line")) == [
    "Ada gets a new brown 9.",
    "Ada’s red 8 shrinks to 7 and goes to Bert.",
    "Bert’s blue 9 shrinks to 8 and goes to Cora.",
    "Cora’s green 7 shrinks to 6 and goes to Dot.",
    "Dot’s yellow 6 shrinks to 5 and goes to Pip.",
    "Pip’s green 2 shrinks to 1 and goes to the attic.",
  ]
  expect worn(tab) == ["red 8", "blue 9", "green 7", "yellow 6", "green 2"]

  go(tab, buy)
  expect worn(tab) == ["brown 9", "red 7", "blue 8", "green 6", "yellow 5"]
  expect tab.texts(css(".wearing span"))
    == ["5 winters left", "5 winters left", "4 winters left", "2 winters left", "3 winters left"]
  expect tab.texts(css(".now .size")) == ["9", "7", "6", "4", "4"]
  expect tab.is_visible("Autumn 1952") and tab.is_visible("Year 2 of 3")
  expect tab.is_visible("Bought 1 · par 1") and tab.is_disabled(buy)
}

test "a move that a cousin would refuse says why, and can't be made" {
  tab = open_tab("/")
  tab.click("For Ada")
  tab.click("yellow")
  expect tab.is_visible("Ada never wears yellow.") and tab.is_disabled(buy)
  tab.click("Attic")
  tab.click("green 11, holes")
  expect tab.is_visible("The green 11 is more than 2 sizes too big for Ada.")
    and tab.is_disabled(bring_down)
  tab.click("Patch")
  tab.click("Ada, 6 winters")
  expect tab.is_visible("That coat is as good as new.") and tab.is_disabled(patch)
}

test "the player is told to patch a coat that the cousin would then take" {
  tab = open_tab("/")
  buy_for_ada(tab)
  for step in ["Attic", "green 11, holes", "For Ada"] { tab.click(step) }
  expect tab.texts(css(".refusal")) == ["Ada won’t take a coat with holes. Patch it first."]
}

test "the player isn't told to patch a coat that the cousin would refuse anyway" {
  tab = open_tab("/")
  open_chapter(tab, "The Parks")
  buy_coats(tab, [("Theo", "blue", "6 huge"), ("Joon", "yellow", "7 snug")])

  // Theo won't give up his blue coat this year, and by the next he's too big for this one.
  for step in ["Attic", "yellow 6, holes", "For Theo"] { tab.click(step) }
  expect tab.texts(css(".refusal")) == ["Theo won’t take a coat with holes."]
}

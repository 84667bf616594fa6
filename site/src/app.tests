import test_tabs { css, open_tab }
import ./steps {
  bring_down, buy, buy_coats, buy_for_ada, follow_hints_by_key, go, open_chapter, patch, press_keys,
  win_hartleys_by_green_coat, worn,
}

with test_tabs

test "the portrait shows five cousins, and every coat with its size" {
  tab = open_tab("/")
  expect tab.texts(css(".plate")) == ["Ada", "Bert", "Cora", "Dot", "Pip"]
  expect tab.texts(css(".coat .tag")) == ["8", "9", "7", "6", "2", "11", "10"]
  expect tab.count(css(".head.cold")) == 1
}

test "each card gives a cousin's coat, growth and opinions" {
  tab = open_tab("/")
  expect tab.texts(css(".wearing")) == [
    "red 8 6 winters left",
    "blue 9 5 winters left",
    "green 7 3 winters left",
    "yellow 6 4 winters left",
    "green 2 too small",
  ]
  expect tab.texts(css(".cousin:nth-child(5) .size")) == ["3", "4", "6"]
  expect tab.texts(css(".cousin:nth-child(5) .date")) == ["’51", "’52", "’53"]
  expect tab.texts(css(".loves .swatch")) == ["blue", "brown", "blue", "green", "red"]
  expect tab.texts(css(".cousin:nth-child(4) .hates")) == ["Never red brown"]

  // Ada outgrows her coat after one winter, Cora after two, and Pip already has.
  expect tab.texts(css(".warm .size")) == ["8", "7", "7", "8", "6", "6", "4", "4", "5"]
}

test "the forecast tells the chain, and the move then does just that" {
  tab = open_tab("/")
  expect tab.is_visible("Pip will be cold unless you help.") and tab.is_disabled(buy)
  tab.click("For Ada")
  tab.click("9 roomy")
  expect tab.texts(css(".lines .line")) == [
    "Ada gets a new brown 9.",
    "Ada’s red 8 shrinks to 7 and goes to Bert.",
    "Bert’s blue 9 shrinks to 8 and goes to Cora.",
    "Cora’s green 7 shrinks to 6 and goes to Dot.",
    "Dot’s yellow 6 shrinks to 5 and goes to Pip.",
    "Pip’s green 2 shrinks to 1 and goes to the attic.",
  ]
  expect worn(tab) == ["red 8", "blue 9", "green 7", "yellow 6", "green 2"]

  go(tab, buy)
  expect worn(tab) == ["brown 9", "red 7", "blue 8", "green 6", "yellow 5"]
  expect tab.texts(css(".wearing span"))
    == ["5 winters left", "5 winters left", "4 winters left", "2 winters left", "3 winters left"]
  expect tab.texts(css(".now .size")) == ["9", "7", "6", "4", "4"]
  expect tab.is_visible("Autumn 1952") and tab.is_visible("Year 2 of 3")
  expect tab.is_visible("Bought 1 · par 1") and tab.is_disabled(buy)
}

test "a win at par earns three stars" {
  tab = open_tab("/")
  win_hartleys_by_green_coat(tab)
  expect tab.is_visible("Pip has the red coat!") and worn(tab)[4] == "red 6"
  expect tab.is_visible("Nobody was ever cold, and you bought 1 coat. It can’t be done with fewer.")
  expect tab.count(css(".ending .earned")) == 3
}

test "a move that a cousin would refuse says why, and can't be made" {
  tab = open_tab("/")
  tab.click("For Ada")
  tab.click("yellow")
  expect tab.is_visible("Ada never wears yellow.") and tab.is_disabled(buy)
  tab.click("Attic")
  tab.click("green 11, holes")
  expect tab.is_visible("The green 11 is more than 2 sizes too big for Ada.")
    and tab.is_disabled(bring_down)
  tab.click("Patch")
  tab.click("Ada, 6 winters")
  expect tab.is_visible("That coat is as good as new.") and tab.is_disabled(patch)
}

test "the player is told to patch a coat that the cousin would then take" {
  tab = open_tab("/")
  buy_for_ada(tab)
  for step in ["Attic", "green 11, holes", "For Ada"] { tab.click(step) }
  expect tab.texts(css(".refusal")) == ["Ada won’t take a coat with holes. Patch it first."]
}

test "the player isn't told to patch a coat that the cousin would refuse anyway" {
  tab = open_tab("/")
  open_chapter(tab, "The Parks")
  buy_coats(tab, [("Theo", "blue", "6 huge"), ("Joon", "yellow", "7 snug")])

  // Theo won't give up his blue coat this year, and by the next he's too big for this one.
  for step in ["Attic", "yellow 6, holes", "For Theo"] { tab.click(step) }
  expect tab.texts(css(".refusal")) == ["Theo won’t take a coat with holes."]
}

test "a cold winter is foretold, ends the story, and can be taken back" {
  tab = open_tab("/")
  tab.click("Patch")
  tab.click("Cora, 3 winters")
  expect tab.texts(css(".outlook.bad")) == ["Pip would be cold this winter."]
  go(tab, patch)
  expect tab.is_visible("Pip shivered all through 1951.")
  tab.click("Try 1951 again")
  expect tab.is_visible("Autumn 1951") and tab.is_disabled("Undo")
  expect tab.texts(css(".wearing"))[2] == "green 7 3 winters left"
}

test "a move can be chosen in the portrait, which draws its chain" {
  tab = open_tab("/")
  tab.click(css(".hung[data-color=yellow]"))
  tab.click(css(".plate", text: "Bert"))
  expect tab.is_visible("The yellow 10 is more than 2 sizes too big for Bert.")
  expect tab.count(css(".arrow")) == 0

  tab.click("Buy")
  expect tab.texts(css(".sitter.chosen")) == ["Bert"]

  // Bert's old coat goes up to Ada, whom it fits exactly, and hers then goes down to Cora.
  expect tab.texts(css(".arrow")) == ["7", "8", "7", "6", "5", "1"]
  tab.click("Patch")
  tab.click(css(".plate", text: "Dot"))
  expect tab.texts(css(".lines .line")) == ["Dot’s yellow 6 is patched to last 6 winters."]
  expect tab.texts(css(".coat.chosen")) == ["6"]
}

test "a year can be played from the keyboard, and a key pressed again doesn't play another" {
  tab = open_tab("/")
  press_keys(tab, "p3")
  expect tab.texts(css(".lines .line")) == ["Cora’s green 7 is patched to last 6 winters."]
  press_keys(tab, "b1wwww")
  expect tab.is_visible("Autumn 1952") and worn(tab)[0] == "brown 8"
  press_keys(tab, "uu")
  follow_hints_by_key(tab, 1)
  expect tab.is_visible("Autumn 1952") and tab.count(css(".diary li")) == 1
}

test "the rules open over the game, which takes no keys meanwhile" {
  tab = open_tab("/")
  buy_for_ada(tab)
  tab.press("?")
  expect tab.is_visible("Hand-me-downs") and tab.is_visible("The neighbors")
  tab.press("u")
  tab.press("escape")
  expect not tab.is_visible("Hand-me-downs") and tab.is_visible("Autumn 1952")
}

test "the longest story fits a small phone, and a short window keeps the button in reach" {
  set_time_limit(120s)
  tab = open_tab("/")
  open_chapter(tab, "The Riveras")
  tab.click("Patch")
  tab.resize(340, 700)
  expect not tab.overflows_horizontally(css("html"))

  open_chapter(tab, "The Hartleys")
  tab.resize(1280, 600)
  tab.press("1")
  button = tab.bounding_box(buy)
  expect button.y + button.height <= 600.0
}

test "the top bar's six buttons fit beside the title, on a phone and a tablet" {
  set_time_limit(120s)
  tab = open_tab("/")
  for width in [320, 360, 390, 768, 841] {
    tab.resize(width, 700)
    (title, tools) = (tab.bounding_box(css("h1")), tab.bounding_box(css(".tools")))
    expect title.x + title.width <= tools.x and tools.x + tools.width <= F64(width)
    expect tab.bounding_box(css(".page > header")).height == 52.0
    expect tab.bounding_box("Redo").width >= 32.0 and not tab.overflows_horizontally(css("html"))
  }
}

test "random play never breaks the page" {
  set_time_limit(120s)
  tab = open_tab("/")
  tab.run_random_steps(120)
}

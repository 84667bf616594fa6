import test_tabs { BrowserTab, css, open_tab, wait }
import ./advice { advise }
import ./chapters { chapters }
import ./frames { frames_of }
import ./game { Move }
import ./story { Story }
import ./steps { buy_coats, buy_for_ada, go, open_chapter, patch, press_keys, worn }

with test_tabs

// How far across the portrait a coat is drawn. The cousins stand at 108, 304, 500, 696 and 892.
fn x_of(tab: BrowserTab, coat: Str) -> Int {
  style = tab.attribute(css("{coat} .posed"), "style") else panic("the coat has no pose")
  digits = (style.cut('(').1 else panic("the pose has no position")).cut('p').0
  digits.to_int() else panic("the position isn't a whole number")
}

test "each coat is drawn on its wearer, or on a hook of its own" {
  tab = open_tab("/")
  buy_for_ada(tab)
  colors = ["brown", "red", "blue", "green", "yellow"]
  expect colors.map(color => x_of(tab, ".coat[data-color={color}]:not(.hung)"))
    == [108, 304, 500, 696, 892]

  // Two green coats hang before the yellow one.
  expect tab.texts(css(".hung")) == ["1", "11", "10"]
  expect x_of(tab, ".hung[data-color=yellow]") == 304 + 2 * 88
}

// Reads each coat back from the portrait, and each cousin's from their card.
fn expect_drawn(tab: BrowserTab, scene: Scene) {
  expect tab.texts(css(".coat .tag")) == scene.coats.map(it => "{it.coat.size}")
  for id, placed in scene.coats {
    coat = ".coat:nth-child({id + 1} of .coat)[data-color={placed.coat.color.name}]"
    match placed.spot {
      :on(rank) | :above(rank) => expect x_of(tab, "{coat}:not(.hung)") == 108 + 196 * rank
      :wash => expect x_of(tab, "{coat}:not(.hung)") == 162
      :attic(hook, _) => expect x_of(tab, "{coat}.hung") == 304 + 88 * hook
    }

    if placed.spot is :on(rank) {
      expect worn(tab)[rank] == "{placed.coat.color.name} {placed.coat.size}"
    }
  }
}

test "a whole story is drawn frame by frame, with each coat where its scene has it" {
  set_time_limit(3m)
  chapter = chapters[4]
  tab = open_tab("/")
  open_chapter(tab, chapter.title)

  var moves = List<Move>()
  while advise(chapter.family, Story.replay(chapter.family, moves)) is some(:suggest(entry, _)) {
    moves.push(entry.move)
    press_keys(tab, "hw")
    for frame in frames_of(entry) {
      wait(frame.hold / 2)
      expect_drawn(tab, frame.scene)
      wait(frame.hold / 2)
    }

    wait(100ms)
    expect_drawn(tab, Scene.of(entry.after.turn, entry.after.wardrobe))
  }

  // The story had all three kinds of move.
  expect tab.is_visible("Bo has the red coat!") and moves.any(it => it is :patch(_))
  expect moves.any(it => it is :buy(_, _, _)) and moves.any(it => it is :bring_down(_, _))
}

test "the faces show who's cold, and who has a favorite color on" {
  tab = open_tab("/")
  expect tab.count(css(".heads > :nth-child(5) .cold")) == 1 and tab.count(css(".content")) == 4
  buy_for_ada(tab)
  expect tab.count(css(".delighted")) == 2 and tab.count(css(".cold")) == 0
  expect tab.count(css(".heads > :nth-child(3) .delighted")) == 1
}

test "holes are drawn until they're patched" {
  tab = open_tab("/")
  buy_for_ada(tab)
  expect tab.count(css(".coat .holes")) == 1 and tab.count(css(".coat .patch")) == 0
  tab.click("Patch")
  tab.click("green 11, holes")
  go(tab, patch)
  expect tab.count(css(".coat .holes")) == 0 and tab.count(css(".hung .patch")) == 1
}

test "a worn-through coat makes its wearer cold" {
  tab = open_tab("/")
  open_chapter(tab, "The Parks")

  // Buying for Theo leaves Joon in a coat that had one winter left.
  buy_coats(tab, [("Theo", "blue", "6 huge")])
  expect tab.texts(css(".wearing"))[1] == "yellow 7 has holes"
  expect tab.count(css(".heads > :nth-child(2) .cold")) == 1
}

test "the portrait shows five cousins, and every coat with its size" {
  tab = open_tab("/")
  expect tab.texts(css(".plate")) == ["Ada", "Bert", "Cora", "Dot", "Pip"]
  expect tab.texts(css(".coat .tag")) == ["8", "9", "7", "6", "2", "11", "10"]
  expect tab.count(css(".head.cold")) == 1
}

test "a move can be chosen in the portrait, which draws its chain" {
  tab = open_tab("/")
  tab.click(css(".hung[data-color=yellow]"))
  tab.click(css(".plate", text: "Bert"))
  expect tab.is_visible("The yellow 10 is more than 2 sizes too big for Bert.")
  expect tab.count(css(".arrow")) == 0

  tab.click("Buy")
  expect tab.texts(css(".sitter.chosen")) == ["Bert"]

  // Bert's old coat goes up to Ada, whom it fits exactly, and hers then goes down to Cora.
  expect tab.texts(css(".arrow")) == ["7", "8", "7", "6", "5", "1"]
  tab.click("Patch")
  tab.click(css(".plate", text: "Dot"))
  expect tab.texts(css(".lines .line")) == ["Dot’s yellow 6 is patched to last 6 winters."]
  expect tab.texts(css(".coat.chosen")) == ["6"]
}

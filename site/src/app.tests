import test_tabs { BrowserTab, becomes_true, css, open_tab, wait }
import ./chapters { chapters }

with test_tabs

test "the portrait shows five cousins, and every coat with its size" {
  tab = open_tab("/")
  expect tab.texts(css(".plate")) == ["Ada", "Bert", "Cora", "Dot", "Pip"]
  expect tab.texts(css(".coat .tag")) == ["8", "9", "7", "6", "2", "11", "10"]
  expect tab.count(css(".head.cold")) == 1
}

test "each card gives a cousin's coat, growth and opinions" {
  tab = open_tab("/")
  expect tab.texts(css(".wearing")) == [
    "red 8 6 winters left",
    "blue 9 5 winters left",
    "green 7 3 winters left",
    "yellow 6 4 winters left",
    "green 2 too small",
  ]
  expect tab.texts(css(".cousin:nth-child(5) .size")) == ["3", "4", "6"]
  expect tab.texts(css(".cousin:nth-child(5) .date")) == ["’51", "’52", "’53"]
  expect tab.texts(css(".loves .swatch")) == ["blue", "brown", "blue", "green", "red"]
  expect tab.texts(css(".cousin:nth-child(4) .hates")) == ["Never red brown"]

  // Ada outgrows her coat after one winter, Cora after two, and Pip already has.
  expect tab.texts(css(".warm .size")) == ["8", "7", "7", "8", "6", "6", "4", "4", "5"]
}

const buy = "Buy it, and let winter come"
const patch = "Patch it, and let winter come"
const bring_down = "Bring it down, and let winter come"

fn worn(tab: BrowserTab) -> List<Text> { tab.texts(css(".wearing b")) }

fn go(tab: BrowserTab, button: Str) {
  tab.click(button)
  tab.click("Skip ahead")
}

// The first move of the first chapter's best plan.
fn buy_for_ada(tab: BrowserTab) {
  tab.click("For Ada")
  tab.click("9 roomy")
  go(tab, buy)
}

fn win_at_par(tab: BrowserTab) {
  buy_for_ada(tab)
  tab.click("Patch")
  tab.click("green 11, holes")
  go(tab, patch)
  tab.click("Attic")
  tab.click("green 11, 6 winters")
  tab.click("For Ada")
  go(tab, bring_down)
}

test "the forecast tells the chain, and the move then does just that" {
  tab = open_tab("/")
  expect tab.is_visible("Pip will be cold unless you help.") and tab.is_disabled(buy)
  tab.click("For Ada")
  tab.click("9 roomy")
  expect tab.texts(css(".lines .line")) == [
    "Ada gets a new brown 9.",
    "Ada’s red 8 shrinks to 7 and goes to Bert.",
    "Bert’s blue 9 shrinks to 8 and goes to Cora.",
    "Cora’s green 7 shrinks to 6 and goes to Dot.",
    "Dot’s yellow 6 shrinks to 5 and goes to Pip.",
    "Pip’s green 2 shrinks to 1 and goes to the attic.",
  ]
  expect worn(tab) == ["red 8", "blue 9", "green 7", "yellow 6", "green 2"]

  go(tab, buy)
  expect worn(tab) == ["brown 9", "red 7", "blue 8", "green 6", "yellow 5"]
  expect tab.texts(css(".wearing span"))
    == ["5 winters left", "5 winters left", "4 winters left", "2 winters left", "3 winters left"]
  expect tab.texts(css(".now .size")) == ["9", "7", "6", "4", "4"]
  expect tab.is_visible("Autumn 1952") and tab.is_visible("Year 2 of 3")
  expect tab.is_visible("Bought 1 · par 1") and tab.is_disabled(buy)
}

test "a win at par earns three stars" {
  tab = open_tab("/")
  win_at_par(tab)
  expect tab.is_visible("Pip has the red coat!") and worn(tab)[4] == "red 6"
  expect tab.is_visible("Nobody was ever cold, and you bought 1 coat. It can’t be done with fewer.")
  expect tab.count(css(".ending .earned")) == 3
}

test "a move that a cousin would refuse says why, and can't be made" {
  tab = open_tab("/")
  tab.click("For Ada")
  tab.click("yellow")
  expect tab.is_visible("Ada never wears yellow.") and tab.is_disabled(buy)
  tab.click("Attic")
  tab.click("green 11, holes")
  expect tab.is_visible("The green 11 is more than 2 sizes too big for Ada.")
    and tab.is_disabled(bring_down)
  tab.click("Patch")
  tab.click("Ada, 6 winters")
  expect tab.is_visible("That coat is as good as new.") and tab.is_disabled(patch)
}

test "a cold winter is foretold, ends the story, and can be taken back" {
  tab = open_tab("/")
  tab.click("Patch")
  tab.click("Cora, 3 winters")
  expect tab.texts(css(".outlook.bad")) == ["Pip would be cold this winter."]
  go(tab, patch)
  expect tab.is_visible("Pip shivered all through 1951.")
  tab.click("Take that year back")
  expect tab.is_visible("Autumn 1951") and tab.is_disabled("Undo")
  expect tab.texts(css(".wearing"))[2] == "green 7 3 winters left"
}

test "Undo takes back one year, and Start over takes back them all" {
  tab = open_tab("/")
  win_at_par(tab)
  tab.click("Undo")
  expect tab.is_visible("Autumn 1953")
    and tab.is_visible("Bert and Pip will be cold unless you help.")
  tab.click("Start over")
  expect tab.is_visible("Autumn 1951") and tab.is_visible("Bought 0 · par 1")
  expect tab.count(css(".coat")) == 7
}

test "a move can be chosen in the portrait, which draws its chain" {
  tab = open_tab("/")
  tab.click(css(".hung[data-color=yellow]"))
  tab.click(css(".plate", text: "Bert"))
  expect tab.is_visible("The yellow 10 is more than 2 sizes too big for Bert.")
  expect tab.count(css(".arrow")) == 0

  tab.click("Buy")
  expect tab.texts(css(".sitter.chosen")) == ["Bert"]

  // Bert's old coat goes up to Ada, whom it fits exactly, and hers then goes down to Cora.
  expect tab.texts(css(".arrow")) == ["7", "8", "7", "6", "5", "1"]
  tab.click("Patch")
  tab.click(css(".plate", text: "Dot"))
  expect tab.texts(css(".lines .line")) == ["Dot’s yellow 6 is patched for 6 more winters."]
  expect tab.texts(css(".coat.chosen")) == ["6"]
}

test "a move is acted out a link at a time, and then winter passes" {
  tab = open_tab("/")
  tab.click("For Ada")
  tab.click(buy)
  wait(400ms)
  expect worn(tab) == ["brown 8", "blue 9", "green 7", "yellow 6", "green 2"]
  expect tab.texts(css(".lines .line")) == ["Ada gets a new brown 8."]
  wait(900ms)
  expect worn(tab) == ["brown 8", "red 7", "green 7", "yellow 6", "green 2"]
  expect becomes_true(10s, () => tab.is_visible("Winter 1951"))
  expect tab.count(css(".snow")) == 1 and tab.count(css(".lines .line")) == 6
  expect becomes_true(2s, () => tab.is_visible("Autumn 1952"))
  expect tab.count(css(".snow")) == 0
}

test "Undo in the middle of a chain stops it for good" {
  tab = open_tab("/")
  tab.click("For Ada")
  tab.click(buy)
  wait(1500ms)
  tab.click("Undo")
  always(() => worn(tab) == ["red 8", "blue 9", "green 7", "yellow 6", "green 2"], () => wait(10s))
  expect tab.is_visible("Autumn 1951") and tab.is_visible("Bought 0 · par 1")
}

test "the portrait takes no choices while a move is acted out" {
  tab = open_tab("/")
  tab.click("For Ada")
  tab.click(buy)
  tab.click(css(".plate", text: "Dot"))
  tab.click(css(".hung[data-color=yellow]"))
  wait(10s)
  expect tab.count(css(".chosen")) == 0 and tab.is_disabled(buy)
}

// The same as the best plan, but with a new coat in place of the patched one.
fn win_with_two(tab: BrowserTab) {
  buy_for_ada(tab)
  tab.click("Patch")
  tab.click("Dot, 2 winters")
  go(tab, patch)
  tab.click("For Ada")
  go(tab, buy)
}

fn album_stars(tab: BrowserTab) -> List<Text> {
  tab.click("Album")
  total = tab.texts(css(".album .total"))
  tab.click("Close")
  total
}

test "the album keeps the best win, through an undo and a costlier one" {
  tab = open_tab("/")
  expect album_stars(tab) == ["0 of 24 stars"]
  win_with_two(tab)
  expect tab.is_visible("Nobody was ever cold, and you bought 2 coats. It can be done with 1.")
  expect tab.count(css(".ending .earned")) == 2 and album_stars(tab) == ["2 of 24 stars"]

  tab.click("Play it again")
  win_at_par(tab)
  tab.click("Play it again")
  win_with_two(tab)
  tab.click("Undo")
  expect album_stars(tab) == ["3 of 24 stars"]
}

test "each chapter keeps its own place, through a reload in the middle of a chain" {
  tab = open_tab("/")
  win_at_par(tab)
  tab.click("Pass it on to the Okafors")
  expect tab.texts(css(".aim"))
    == ["Keep everyone warm, and get Grandmother’s red coat onto Zuri by 1961."]
  tab.click("Attic")
  tab.click("yellow 10, 5 winters")
  tab.click("For Ngozi")
  tab.click(bring_down)
  tab.reload()
  expect tab.is_visible("Autumn 1959") and worn(tab)[0] == "yellow 10"

  tab.click("Album")
  tab.click("The Hartleys")
  expect tab.is_visible("Pip has the red coat!")
}

test "opening another chapter drops the move that was being chosen or acted out" {
  tab = open_tab("/")
  tab.click("For Ada")
  tab.click(buy)
  tab.click("Album")
  tab.click("The Rossis")
  expect tab.is_visible("Autumn 1965") and worn(tab)[0] == "red 10"
  tab.click("For Gina")
  tab.click("Album")
  tab.click("The Parks")
  expect tab.is_disabled(buy)
}

test "a move in one tab shows in another, and clears what that one was choosing" {
  (first, second) = (open_tab("/"), open_tab("/"))
  second.click("For Bert")
  buy_for_ada(first)
  expect becomes_true(1s, () => second.is_visible("Autumn 1952"))
  expect second.is_disabled(buy) and worn(second) == worn(first)
  second.click("Undo")
  expect becomes_true(1s, () => first.is_visible("Autumn 1951"))
}

test "a damaged save leaves a game that can be played" {
  tab = open_tab("/")
  tab.store(
    :local,
    "hand-me-down-coats",
    each(
      "nonsense",
      `{"open_year":7,"records":[[1951,{"moves":[{"patch":99}]}]]}`,
      `{"records":[[1951,{"moves":[{"bring_down":[5,9]}]}]]}`,
      `{"records":[[1951,{"best":-9223372036854775808}]]}`,
    ),
  )
  tab.reload()
  expect album_stars(tab).size == 1
  buy_for_ada(tab)
  expect tab.is_visible("Autumn 1952")
}

test "the game goes on when the browser won't save it" {
  tab = open_tab("/")
  tab.set_storage_full(true)
  win_at_par(tab)
  expect tab.is_visible("Pip has the red coat!")
}

test "following Grandmother's hints wins any chapter at par" {
  set_time_limit(120s)
  chapter = chapters[each(0..8)]
  tab = open_tab("/")
  tab.click("Album")
  tab.click(chapter.title)
  for _ in 0..chapter.family.years() {
    if tab.is_disabled("Hint") { break }
    tab.click("Hint")
    expect tab.texts(css(".hint"))[0].contains(tab.texts(css(".lines .line"))[0])
    expect tab.texts(css(".hint"))[0].contains("You can finish with {chapter.par} coat")
    tab.click(css(".go"))
    expect tab.count(css(".hint")) == 0
    tab.click("Skip ahead")
  }

  expect tab.count(css(".ending .earned")) == 3
  expect tab.is_visible("Bought {chapter.par} · par {chapter.par}")
}

test "Grandmother says when par is out of reach, and when a year has to be taken back" {
  tab = open_tab("/")
  buy_for_ada(tab)
  tab.click("For Pip")
  tab.click("6 huge")
  go(tab, buy)
  tab.click("Patch")
  tab.click("Cora, 3 winters")
  go(tab, patch)

  tab.click("Hint")
  tab.click("Try 1953 again")
  expect tab.is_visible("Autumn 1953")
  tab.click("Hint")
  expect tab.texts(css(".hint"))[0].contains("The best you can do now is 2 coats bought.")
}

test "the diary lists each year, and goes back to any of them" {
  tab = open_tab("/")
  expect tab.count(css(".diary")) == 0
  win_at_par(tab)
  expect tab.texts(css(".diary span")) == [
    "Ada gets a new brown 9. 4 coats handed on.",
    "The attic’s green 11 is patched for 6 more winters.",
    "Ada gets the green 11 from the attic. 2 coats handed on.",
  ]
  tab.click("Go back to 1952")
  expect tab.is_visible("Autumn 1952") and tab.texts(css(".diary button")) == ["1951"]
}

test "a year can be played from the keyboard, and a key pressed again doesn't play another" {
  tab = open_tab("/")
  for key in ["p", "3"] { tab.press(key) }
  expect tab.texts(css(".lines .line")) == ["Cora’s green 7 is patched for 6 more winters."]
  for key in ["b", "1", "w", "w", "w", "w"] { tab.press(key) }
  expect tab.is_visible("Autumn 1952") and worn(tab)[0] == "brown 8"
  for key in ["u", "u", "h", "w", "w"] { tab.press(key) }
  expect tab.is_visible("Autumn 1952") and tab.count(css(".diary li")) == 1
}

test "the rules open over the game, which takes no keys meanwhile" {
  tab = open_tab("/")
  buy_for_ada(tab)
  tab.press("?")
  expect tab.is_visible("Hand-me-downs")
  tab.press("u")
  tab.press("escape")
  expect not tab.is_visible("Hand-me-downs") and tab.is_visible("Autumn 1952")
}

test "the longest story fits a small phone, and a short window keeps the button in reach" {
  set_time_limit(120s)
  tab = open_tab("/")
  tab.click("Album")
  tab.click("The Riveras")
  tab.click("Patch")
  tab.resize(340, 700)
  expect not tab.overflows_horizontally(css("html"))

  tab.click("Album")
  tab.click("The Hartleys")
  tab.resize(1280, 600)
  tab.press("1")
  button = tab.bounding_box(buy)
  expect button.y + button.height <= 600.0
}

test "random play never breaks the page" {
  set_time_limit(120s)
  tab = open_tab("/")
  tab.run_random_steps(120)
}

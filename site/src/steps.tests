// The steps that several files of page tests share.
import test_tabs { BrowserTab, becomes_true, css, open_blank_tab }

pub const buy = "Buy it, and let winter come"
pub const patch = "Patch it, and let winter come"
pub const bring_down = "Bring it down, and let winter come"

pub fn worn(tab: BrowserTab) -> List<Text> { tab.texts(css(".wearing b")) }

pub fn go(tab: BrowserTab, button: Str) {
  tab.click(button)
  tab.click("Skip ahead")
}

// Plays a year for each coat, which is given by the labels of its cousin, its color and its size.
pub fn buy_coats(tab: BrowserTab, coats: [(Str, Str, Str)]) {
  for (cousin, color, size) in coats {
    for step in ["For {cousin}", color, size] { tab.click(step) }
    go(tab, buy)
  }
}

// The first move of the first chapter's best plan.
pub fn buy_for_ada(tab: BrowserTab) {
  tab.click("For Ada")
  tab.click("9 roomy")
  go(tab, buy)
}

// Give Bert the attic's yellow 10, which wins if Ada has a brown 9 and Bert's red 7 is patched.
pub fn bring_down_for_bert(tab: BrowserTab) {
  for step in ["Attic", "yellow 10, 6 winters", "For Bert"] { tab.click(step) }
  go(tab, bring_down)
}

pub fn patch_for_bert(tab: BrowserTab, winters: Int) {
  tab.click("Patch")
  tab.click("Bert, {winters} winters")
  go(tab, patch)
}

// Both of these win the Hartleys at par. This one patches the attic's green 11, and gives it to
// Ada.
pub fn win_hartleys_by_green_coat(tab: BrowserTab) {
  buy_for_ada(tab)
  tab.click("Patch")
  tab.click("green 11, holes")
  go(tab, patch)
  tab.click("Attic")
  tab.click("green 11, 6 winters")
  tab.click("For Ada")
  go(tab, bring_down)
}

// This one patches Bert's red coat, and gives him the attic's yellow 10.
pub fn win_hartleys_by_yellow_coat(tab: BrowserTab) {
  buy_for_ada(tab)
  patch_for_bert(tab, 5)
  bring_down_for_bert(tab)
}

pub fn win_hartleys_for_one_star(tab: BrowserTab) {
  buy_coats(tab, [
    ("Ada", "brown", "9 roomy"), ("Pip", "yellow", "4 snug"), ("Ada", "brown", "9 snug"),
  ])
}

// That house has to be open.
pub fn win_2_easy_street_for_two_stars(tab: BrowserTab) {
  buy_coats(tab, [
    ("Cal", "blue", "8 roomy"), ("Lucy", "blue", "8 huge"), ("Cal", "blue", "8 snug"),
  ])
}

pub fn open_chapter(tab: BrowserTab, title: Str) {
  tab.click("Album")
  tab.click(title)
}

pub fn album_stars(tab: BrowserTab) -> List<Text> {
  tab.click("Album")
  total = tab.texts(css(".album .total"))
  tab.click("Close")
  total
}

pub fn open_house(tab: BrowserTab, number: Int, street: Str) {
  tab.click("Album")
  tab.type("Street", street)
  tab.type("House number", "{number}")
  tab.click("Open")
}

// The address of the house that's open, if any is.
pub fn address(tab: BrowserTab) -> List<Text> { tab.texts(css(".address")) }

pub fn follow_hints(tab: BrowserTab, years: Int) {
  for _ in 0..years {
    if tab.is_disabled("Hint") { return }
    tab.click("Hint")
    go(tab, css(".go"))
  }
}

// Presses each letter in turn. H asks for a hint, W lets winter come or skips ahead, U is Undo, R
// is Redo, B, P and A choose the kind of move, and a digit chooses a cousin.
pub fn press_keys(tab: BrowserTab, keys: Str) {
  for key in keys.chars { tab.press("{key}") }
}

// Each year, this asks for a hint, plays it, and skips ahead.
pub fn follow_hints_by_key(tab: BrowserTab, years: Int) { press_keys(tab, "hww".repeat(years)) }

pub fn open_next_house(tab: BrowserTab, street: Str) {
  tab.click("Album")
  tab.click("Next house on {street}")
}

pub fn street_stars(tab: BrowserTab) -> List<Text> {
  tab.click("Album")
  totals = tab.texts(css(".street-stars"))
  tab.click("Close")
  totals
}

// The album has to be open.
pub fn listed_houses(tab: BrowserTab) -> List<Text> { tab.texts(css(".played td button")) }

// Returns the link without its site.
pub fn copy_stars(tab: BrowserTab) -> Text {
  tab.click("Album")
  tab.click("Copy my stars")
  expect becomes_true(1s, () => tab.is_visible("Copied."))
  tab.click("Close")
  link = tab.copied() else panic("nothing was copied")
  expect link.size <= 2000
  ["http:" | "https:", "", _, query] = link.split('/').list() else panic("{link} isn't a link")
  "/{query}"
}

pub fn notices(tab: BrowserTab) -> List<Text> { tab.texts(css(".notice p")) }

// People's saves are under this key, so the tests spell it for themselves.
const save_key = "hand-me-down-coats"

pub fn save_in(tab: BrowserTab) -> Text? { tab.stored(:local, save_key) }

// The text of a damaged save, once another has taken its place.
pub fn set_aside_in(tab: BrowserTab) -> Text? { tab.stored(:local, "{save_key}.unread") }

// Saves as another tab would. The page may not have heard of that yet.
pub fn write_save(tab: BrowserTab, save: Str?, is_heard: Bool = true) {
  tab.store(:local, save_key, save, is_heard: is_heard)
}

pub fn open_with(save: Str) -> BrowserTab {
  tab = open_blank_tab()
  write_save(tab, save)
  tab.visit("/")
  tab
}

// Reads what the panels say.
import test_tabs { BrowserTab, becomes_true, css }

pub const bone = "chewed bone"
pub const loaf = "warm loaf"
pub const umbrella = "wet umbrella"
pub const letter = "private letter"
pub const daisy = "potted daisy"
pub const fiddle = "old fiddle"

pub data Counts { queuing: Int = 0, aboard: Int = 0, wading: Int = 0, delivered: Int = 0 }

// This is how each night begins.
pub const first_load = Counts { queuing: 150_000, aboard: 30_000 }

pub fn ledger(tab: BrowserTab) -> Counts {
  texts = tab.texts(css(".ledger dd"))
  counts = figures(texts)
  expect texts == counts.map(count => count.with_commas())
  [queuing, aboard, wading, delivered] = counts else panic("the ledger has four places")
  Counts { queuing, aboard, wading, delivered }
}

// The number that each of these begins with.
pub fn figures(texts: [Text]) -> List<Int> {
  texts.map(text => text.cut(' ').0.replace(",", "").to_int() else panic("no number"))
}

pub fn advice(tab: BrowserTab) -> Text { tab.texts(css(".helm p")).join("") }

// Waits until the helm's advice begins with these words.
pub fn wait_for(tab: BrowserTab, advised: Str, within: Duration = 2m) {
  expect becomes_true(within, () => advice(tab).starts_with(advised))
}

// The item and the forecast of each open sight.
pub fn planned(tab: BrowserTab) -> List<Text> { tab.texts(css(".planned")) }

pub fn forecasts(tab: BrowserTab) -> List<Text> { tab.texts(css(".forecast")) }

pub fn heading(tab: BrowserTab) -> Text { tab.texts(css(".box h2")).join("") }

// How many bones, loaves, umbrellas, letters, daisies and fiddles the box shows.
pub fn contents(tab: BrowserTab) -> List<Int> {
  tab.texts(css(".box b")).map(label => label.cut_text(" ×").1?.to_int() else panic("no count"))
}

// How many items the box shows, of all kinds together.
pub fn stock(tab: BrowserTab) -> Int { contents(tab).sum() }

pub fn in_hand(tab: BrowserTab) -> Text {
  tab.texts(css("[aria-pressed=true] b")).join("").cut_text(" ×").0
}

// What the next wave would add, for dogs, bread, rain, gossip, gardens and music.
pub fn next_wave(tab: BrowserTab) -> List<Text> { tab.texts(css(".next-wave")) }

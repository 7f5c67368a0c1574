// Steps that the page tests share.
import test_tabs { BrowserTab, css, wait }

pub const tape = "Tape measure"
pub const slot_key = "it-was-this-big"

pub fn reading(tab: BrowserTab) -> Int {
  (tab.attribute(tape, "aria-valuenow") else "").to_int() else panic("the tape has no reading")
}

// Pulls the tape to `size` with the keyboard.
pub fn pull_to(tab: BrowserTab, size: Int) {
  tab.press_in(tape, "home")
  distance = size - reading(tab)
  for _ in 0..distance / 10 { tab.press("PageUp") }
  for _ in 0..distance % 10 { tab.press("right") }

  expect reading(tab) == size
}

pub fn say(tab: BrowserTab, size: Int) {
  pull_to(tab, size)
  tab.click("Say it")
}

pub fn shown(tab: BrowserTab, selector: Str) -> Text { tab.texts(css(selector)).join(" | ") }

// The sums on the slate, without their labels, as in "12 × 12 × 3".
pub fn chalked(tab: BrowserTab) -> Text {
  tab.texts(css(".factor > .sign, .factor > b")).filter(it => not it.is_empty()).join(" ")
}

pub fn exaggerate(tab: BrowserTab, prop: Str, size: Int) {
  tab.click("Stretch the {prop}")
  say(tab, size)
}

pub fn explain(tab: BrowserTab, label: Str) {
  tab.click("Explain: {label}")
  wait(400ms)
  tab.click("Say it")
}

// This earns 75 + 14 + 40 + 40 + 43 applause.
pub fn tell_small_tale(tab: BrowserTab) {
  say(tab, 8)
  exaggerate(tab, "frying pan", 10)
  for size in [5, 3, 45] { say(tab, size) }

  tab.click("Swear it’s all true")
}

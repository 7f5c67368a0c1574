// Steps that the page tests share.
import json
import test_tabs { BoundingBox, BrowserTab, css, open_tab, wait }
import ./rules/club { Club, Kind }
import ./rules/helpers as made { club_of }
import ./rules/tale { Move }

pub const tape = "Tape measure"
pub const enough_button = css(".enough")

pub const slot_key = "it-was-this-big"

// Saves a club as another tab would have.
pub fn store_club(tab: BrowserTab, club: Club, is_heard: Bool = true) {
  tab.store(:local, slot_key, json.encode(club), is_heard: is_heard)
}

pub fn saved_text(tab: BrowserTab) -> Text {
  tab.stored(:local, slot_key) else panic("nothing was saved")
}

// Opens the page at the `club_of` these tales.
pub fn open_club(yarns: [List<Move>], told: [Move], kind: Kind = :fresh) -> BrowserTab {
  tab = open_tab("/")
  store_club(tab, club_of(yarns, told, kind: kind))
  tab.reload()
  tab
}

pub fn open_sequel(yarns: [List<Move>], told: [Move]) -> BrowserTab {
  open_club(yarns, told, kind: :sequel)
}

// Clicks after a second's pause, so that it can't be taken for the second half of a double click.
pub fn pick(tab: BrowserTab, target: Str) {
  wait(1s)
  tab.click(target)
}

pub fn reading(tab: BrowserTab) -> Int {
  (tab.attribute(tape, "aria-valuenow") else "").to_int() else panic("the tape has no reading")
}

// Pulls the tape to `size` with the keyboard.
pub fn pull_to(tab: BrowserTab, size: Int) {
  tab.press_in(tape, "home")
  distance = size - reading(tab)
  for _ in 0..distance / 10 { tab.press("PageUp") }
  for _ in 0..distance % 10 { tab.press("right") }

  expect reading(tab) == size
}

pub fn say(tab: BrowserTab, size: Int) {
  pull_to(tab, size)
  tab.click("Say it")
}

pub fn shown(tab: BrowserTab, selector: Str) -> Text { tab.texts(css(selector)).join(" | ") }

// The sums on the slate, without their labels, as in "12 × 12 × 3".
pub fn chalked(tab: BrowserTab) -> Text {
  tab.texts(css(".factor > .sign, .factor > b")).filter(it => not it.is_empty()).join(" ")
}

pub fn exaggerate(tab: BrowserTab, prop: Str, size: Int) {
  pick(tab, "Stretch the {prop}")
  say(tab, size)
}

pub fn take_back(tab: BrowserTab, label: Str, size: Int) {
  pick(tab, "Retract the {label}")
  say(tab, size)
}

pub fn start_over(tab: BrowserTab) {
  pick(tab, "Start over")
  pick(tab, "Throw it away")
}

// Who objects, with the two sides of their sum. It's empty if nobody does.
pub fn objection(tab: BrowserTab) -> Text { shown(tab, ".speech h2, .total b") }

pub fn explain(tab: BrowserTab, label: Str) {
  pick(tab, "Explain: {label}")
  pick(tab, "Say it")
}

// This earns 75 + 14 + 40 + 40 + 43 applause.
pub fn tell_small_tale(tab: BrowserTab) {
  say(tab, 8)
  exaggerate(tab, "frying pan", 10)
  for size in [5, 3, 45] { say(tab, size) }

  pick(tab, "Swear it’s all true")
}

pub fn is_within_width(box: BoundingBox, frame: BoundingBox) -> Bool {
  frame.x <= box.x <= frame.x + frame.width - box.width
}

pub fn is_inside(box: BoundingBox, frame: BoundingBox) -> Bool {
  is_within_width(box, frame) and frame.y <= box.y <= frame.y + frame.height - box.height
}

pub fn middle(box: BoundingBox) -> (F64, F64) {
  (box.x + box.width / 2.0, box.y + box.height / 2.0)
}

pub fn window_box(width: Int, height: Int) -> BoundingBox {
  BoundingBox { x: 0.0, y: 0.0, width: F64(width), height: F64(height) }
}

// Double clicks and double taps.
import json
import test_tabs { BoundingBox, BrowserTab, css, open_tab, wait }
import ../helpers {
  enough_button, middle, objection, open_club, pick, pull_to, reading, saved_text, say, shown,
  slot_key, store_club, take_back, tape,
}
import ../rules/helpers as made { club_of, modest, small, state, whopper }

with test_tabs

type Hand = mouse | finger

// The middle of what two boxes have in common. The test fails if they don't overlap.
fn shared_spot(one: BoundingBox, other: BoundingBox) -> (F64, F64) {
  expect one.overlaps(other)
  (
    (max(one.x, other.x) + min(one.x + one.width, other.x + other.width)) / 2.0,
    (max(one.y, other.y) + min(one.y + one.height, other.y + other.height)) / 2.0,
  )
}

// Presses whatever is at a spot in the window.
fn press_at(tab: BrowserTab, hand: Hand, spot: (F64, F64), hold: Duration = 50ms) {
  layer = css(if tab.is_visible(css("dialog")) { "dialog" } else { "html" })
  box = tab.bounding_box(layer)
  (x, y) = (spot.0 - box.x, spot.1 - box.y)
  if hand == :mouse {
    tab.point_at(layer, x, y)
    tab.pointer_down()
  } else {
    tab.finger_down(layer, x, y)
  }

  wait(hold)
  if hand == :mouse { tab.pointer_up() } else { tab.finger_up() }
}

// A quick double press. A finger never lands on quite the same spot again.
fn double_press(tab: BrowserTab, hand: Hand, spot: (F64, F64)) {
  press_at(tab, hand, spot)
  wait(200ms)
  press_at(tab, hand, (spot.0 + if hand == :finger { 3.0 } else { 0.0 }, spot.1))
}

fn open_at_fish(size: Int, window: (Int, Int)) -> BrowserTab {
  tab = open_club([], [state(:fish, size)])
  tab.set_reduced_motion(true)
  tab.resize(window.0, window.1)
  tab
}

test "a double click states one boast" {
  tab = open_tab("/")
  pull_to(tab, 3)
  tab.double_click("Say it")
  expect shown(tab, ".lectern h2") == "Boast 2 of 4 · The Storm" and tab.is_disabled("Say it")
}

test "a double click on Swear leaves the front page open" {
  tab = open_club([], small)
  tab.double_click("Swear it’s all true")
  expect tab.is_visible("On to the contest of 1909")
}

test "a double click on Say it and another on Just enough each count once" {
  tab = open_tab("/")
  pull_to(tab, 8)
  tab.double_click("Say it")
  expect shown(tab, "#applause, .speech h2") == "75 | Mabel objects"
  expect shown(tab, ".enough") == "Just enough: frying pan 8 ft, +10 applause"
  tab.double_click(enough_button)
  for _ in 0..2 {
    expect objection(tab) == "" and shown(tab, "#applause, .measurement b") == "85 | 8 ft | 8 ft"
    expect shown(tab, ".lectern h2") == "Boast 2 of 4 · The Storm" and tab.is_disabled("Say it")
    tab.reload()
  }
}

test "a double click doesn't move the tape that takes its place, but a later press does" {
  set_time_limit(120s)
  (hand, window) = (each(Hand.all), each((1366, 800), (390, 844)))
  tab = open_at_fish(8, window)
  button = tab.bounding_box(enough_button)
  spot = (button.x + button.width * 0.9, button.y + 4.0)
  double_press(tab, hand, spot)
  expect shown(tab, "#applause") == "85" and reading(tab) == 1 and tab.is_disabled("Say it")
  wait(750ms)
  press_at(tab, hand, spot)
  expect tab.is_enabled("Say it")
}

test "a double press on Just enough doesn't pick an answer to the next objection" {
  tab = open_at_fish(30, (390, 844))
  button = tab.bounding_box(enough_button)
  spot = (button.x + button.width / 2.0, button.y + button.height - 4.0)
  double_press(tab, each(Hand.all), spot)
  expect shown(tab, "#applause") == "543"
  expect button.overlaps(tab.bounding_box("Explain: oily fish"))
}

test "a double click in a tab that's out of date doesn't give sizes that it never listed" {
  tab = open_at_fish(20, (1366, 800))
  newer = club_of([], [state(:fish, 30)])
  store_club(tab, newer, is_heard: false)
  button = tab.bounding_box(enough_button)
  double_press(tab, each(Hand.all), middle(button))
  expect saved_text(tab) == json.encode(newer)
  expect shown(tab, ".enough").starts_with("Just enough: boat 68 ft")
}

test "a press from the keyboard leaves nothing in the pointer's way" {
  tab = open_at_fish(8, (1366, 800))
  button = tab.bounding_box(enough_button)
  tab.press_in(enough_button, "enter")
  press_at(tab, :mouse, shared_spot(button, tab.bounding_box(tape)))
  expect shown(tab, "#applause") == "85" and tab.is_enabled("Say it")
}

// Presses a button twice, just where Just enough is about to be, and sees that it came there.
fn press_over(tab: BrowserTab, hand: Hand, label: Str, button: BoundingBox) {
  double_press(tab, hand, shared_spot(tab.bounding_box(label), button))
  expect tab.bounding_box(enough_button) == button
}

test "a double click on Say it doesn't press the Just enough that takes its place" {
  rehearsal = open_at_fish(22, (390, 844))
  button = rehearsal.bounding_box(enough_button)
  rehearsal.close()

  tab = open_club([], [])
  tab.resize(390, 844)
  pull_to(tab, 22)
  press_over(tab, each(Hand.all), "Say it", button)
  expect shown(tab, "#applause, .speech h2") == "285 | Gus objects"
}

test "a double press that closes a dialog doesn't press the Just enough behind it" {
  (opener, closer, height) =
    each(("Start over", "Keep telling it", 1130), ("Record book", "Close", 1550))
  tab = open_at_fish(22, (390, height))
  button = tab.bounding_box(enough_button)
  tab.click(opener)
  wait(1s)
  press_over(tab, each(Hand.all), closer, button)
  expect shown(tab, "#applause, .speech h2") == "285 | Gus objects"
}

test "an unhurried double tap on Just enough doesn't swear to the tale, but a later tap does" {
  set_time_limit(120s)
  (window, spot, gap, hold) = each(
    ((1366, 800), (154.0, 708.0), 280ms, 250ms),
    ((1366, 800), (154.0, 708.0), 360ms, 2s),
    ((390, 844), (104.0, 590.0), 600ms, 250ms),
  )
  tab = open_club([], small)
  tab.resize(window.0, window.1)
  take_back(tab, "fish", 10)
  wait(1s)
  expect shown(tab, ".enough") == "Just enough: boat 13 ft, +1 applause"
  press_at(tab, :finger, spot)
  wait(gap)
  press_at(tab, :finger, spot, hold)
  expect shown(tab, "#applause, .swear") == "183 | Swear it’s all true"
  expect shown(tab, ".measurement b").contains("13 ft")
  wait(1s)
  press_at(tab, :finger, spot)
  expect tab.is_visible(css(".gazette"))
}

test "an explanation is only previewed by a double click, even where Say it takes its place" {
  tab = open_at_fish(20, (390, 1200))
  pick(tab, "Explain: mostly air")
  spot = middle(tab.bounding_box("Say it"))
  pick(tab, "Never mind")
  wait(1s)
  for _ in 0..2 { press_at(tab, :mouse, spot, hold: 0ms) }

  expect shown(tab, ".lectern h2") == "A sly explanation" and shown(tab, "#applause") == "255"
}

test "an unhurried double tap only previews an explanation" {
  set_time_limit(120s)
  tab = open_at_fish(22, (390, 844))
  saved = saved_text(tab)
  press_at(tab, :finger, (334.0, 695.0))
  wait(280ms)
  press_at(tab, :finger, (334.0, 695.0), 250ms)
  expect shown(tab, "#applause, .lectern h2") == "285 | A sly explanation"
  expect saved_text(tab) == saved
  wait(1s)
  press_at(tab, :finger, (334.0, 695.0))
  expect shown(tab, "#applause") == "325"
}

test "a slow double click doesn't move the next boast's tape, and quick clicks on plus all count" {
  set_time_limit(120s)
  tab = open_at_fish(8, (600, 900))
  press_at(tab, :mouse, (304.0, 686.0))
  wait(600ms)
  press_at(tab, :mouse, (304.0, 686.0))
  expect shown(tab, "#applause") == "85" and reading(tab) == 1 and tab.is_disabled("Say it")
  wait(1s)
  plus = tab.bounding_box("A little more")
  for _ in 0..5 {
    press_at(tab, :mouse, middle(plus))
    wait(100ms)
  }

  expect reading(tab) == 6
}

test "the keyboard can say an explanation as soon as it's previewed" {
  tab = open_club([], [state(:fish, 22)])
  tab.press_in("Explain: mostly air", "enter")
  tab.press("enter")
  expect shown(tab, "#applause") == "325"
}

test "a quick press at the same spot works after a key, and so does one on a button's neighbor" {
  set_time_limit(120s)
  tab = open_at_fish(3, (1366, 800))
  button = tab.bounding_box("Say it")
  for size in [2, 3] {
    pull_to(tab, size)
    press_at(tab, :mouse, middle(button))
  }

  expect shown(tab, ".measurement b") == "3 ft | 2 ft | 3 mi"
  for label in ["fish", "snow"] { tab.click("Retract the {label}") }

  expect shown(tab, ".line strong") == "2 ft" and shown(tab, ".lectern h2") == "An open retraction"
}

test "quick presses of plus and minus all count, however wide the window is" {
  set_time_limit(120s)
  (hand, width) = each((Hand.finger, 320), (:finger, 390), (:mouse, 640), (:mouse, 1366))
  tab = open_at_fish(3, (width, 1000))
  (plus, minus) = (tab.bounding_box("A little more"), tab.bounding_box("A little less"))
  for button in List.filled(12, plus) + List.filled(4, minus) {
    press_at(tab, hand, middle(button))
  }

  expect reading(tab) == 9
}

test "plus stays under the pointer as the applause to be won grows beside it" {
  set_time_limit(120s)
  tab = open_at_fish(22, (each(992, 1024, 1060), 900))
  tab.click("Retract the fish")
  plus = tab.bounding_box("A little more")
  for _ in 0..14 { press_at(tab, :mouse, middle(plus)) }

  expect reading(tab) == 36
}

test "two clicks on a picture's Zoom in both count, however quick they are" {
  set_time_limit(120s)
  pause = each(100ms, 1s)
  tab = open_tab("/")
  tab.resize(1366, 1200)
  pick(tab, "Record book")
  pick(tab, "Read the yarn of 1907")
  wait(1s)
  fish = css("article:first-child .measured.fish")
  length = tab.bounding_box(fish).width
  zoom_in = tab.bounding_box(css("article:first-child [aria-label='Zoom in']"))
  press_at(tab, :mouse, middle(zoom_in))
  wait(pause)
  press_at(tab, :mouse, middle(zoom_in))
  wait(2s)
  expect (tab.bounding_box(fish).width / length).is_near(4.0, 0.01)
}

test "two quick clicks on a heading of the record book both count" {
  tab = open_club([whopper, modest], [])
  pick(tab, "Record book")
  wait(1s)
  for _ in 0..2 { tab.click(css("dialog th:last-child button")) }

  expect shown(tab, "dialog tbody td:last-child") == "3,212 | 631 | 192"
}

test "a second click is dropped 30 pixels from the first, and pulls the tape at 35" {
  set_time_limit(120s)
  (x, is_dropped) = each((334.0, true), (339.0, false))
  tab = open_tab("/")
  tab.resize(600, 900)
  say(tab, 8)
  wait(1s)
  press_at(tab, :mouse, (304.0, 686.0))
  wait(300ms)
  press_at(tab, :mouse, (x, 686.0))
  expect (reading(tab) == 1) == is_dropped and tab.is_disabled("Say it") == is_dropped
  expect shown(tab, "#applause, .lectern h2") == "85 | Boast 2 of 4 · The Storm"
}

test "a double press on a dialog's backdrop doesn't swear to the tale behind it" {
  set_time_limit(120s)
  hand = each(Hand.all)
  tab = open_club([], small)
  swear = tab.bounding_box("Swear it’s all true")
  tab.click("Record book")
  press_at(tab, hand, middle(swear))
  wait(600ms)
  press_at(tab, hand, middle(swear))
  expect not tab.is_visible(css("dialog")) and tab.is_visible("Swear it’s all true")
}

// Between them, these have every kind of button that isn't meant to be pressed over and over.
type Screen =
  | challenge
  | stretching
  | explaining
  | swearing
  | front_page
  | choosing
  | bad_save
  | notebook
  | record_book
  | starting_over

// Brings up a screen, and gives the selector of its buttons.
fn bring_up(tab: BrowserTab, screen: Screen) -> Text {
  match screen {
    :challenge | :stretching | :explaining | :notebook =>
      store_club(tab, club_of([], [state(:fish, 22)]))
    :swearing | :front_page | :record_book | :starting_over => store_club(tab, club_of([], small))
    :choosing => store_club(tab, club_of([small], []))
    :bad_save => tab.store(:local, slot_key, "torn")
  }

  tab.reload()
  (opener, buttons) = match screen {
    :challenge => ("", "button")
    :stretching => ("Stretch the boat", ".lectern button:not(.stepper)")
    :explaining => ("Explain: mostly air", ".lectern button")
    :swearing => ("", ".swear")
    :front_page => ("Swear it’s all true", ".actions button")
    :choosing => ("", ".choice button")
    :bad_save => ("", ".notice button")
    :notebook => (css(".seat.objecting"), "dialog button")
    :record_book => ("Record book", "dialog :is(header, td) button")
    :starting_over => ("Start over", "dialog button")
  }

  if not opener.is_empty() { tab.press_in(opener, "enter") }
  if screen == :stretching { pull_to(tab, 43) }
  wait(1s)
  buttons
}

// All that a press could have changed.
fn outcome(tab: BrowserTab) -> (Text, Text) { (tab.screen(), saved_text(tab)) }

test "a double press on any button leaves just what its first half did" {
  set_time_limit(300s)
  (hand, window) = each((Hand.mouse, (1366, 1000)), (:finger, (390, 1500)))
  screen = each(Screen.all)
  tab = open_tab("/")
  tab.set_reduced_motion(true)
  tab.set_frame_rate(4)
  tab.resize(window.0, window.1)
  for button in tab.bounding_boxes(css(bring_up(tab, screen))) {
    _ = bring_up(tab, screen)
    (x, y) = middle(button)
    press_at(tab, hand, (x, y))
    wait(700ms)
    once = outcome(tab)
    press_at(tab, hand, (x + 4.0, y - 3.0), hold: 1s)
    wait(500ms)
    expect outcome(tab) == once
  }
}

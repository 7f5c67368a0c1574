// Pulling the tape, and where the record's mark and the green band stand on it.
import test_tabs { BrowserTab, css, open_tab, wait }
import ../helpers {
  is_inside, middle, open_club, open_sequel, pick, pull_to, reading, say, shown, tape, window_box,
}
import ../rules/helpers as made { honest, less_modest, modest, retract, trilogy, whopper }
import ../rules/measures { Measure, boasts }

with test_tabs

test "the words, the picture and the applause follow the tape" {
  tab = open_tab("/")
  expect tab.is_disabled("Say it") and shown(tab, "#to-beat") == "192"
  pull_to(tab, 14)
  expect shown(tab, ".line") == "“I hooked a pike on Lake Perhaps, and it was 14 ft long.”"
  expect shown(tab, ".gauge") == "fish 14 ft" and shown(tab, ".gain") == "+165 applause"
  expect shown(tab, "#applause") == "0"
  tab.click("Say it")
  expect shown(tab, "#applause") == "165"
}

test "the tape stops at its ends, and comes straight back from them" {
  tab = open_tab("/")
  tab.click("A little less")
  expect reading(tab) == 3
  tab.click("A little more")
  expect reading(tab) == 4
  tab.press_in(tape, "end")
  tab.press("PageUp")
  tab.press("left")
  expect reading(tab) == 99
}

test "the tape follows a drag, and stays where it's let go" {
  tab = open_tab("/")
  width = tab.bounding_box(tape).width
  tab.point_at(tape, width * 0.1, 40.0)
  tab.pointer_down()
  tab.point_at(tape, width * 0.55, 40.0)
  tab.pointer_up()
  tab.point_at(tape, width * 0.9, 40.0)
  expect reading(tab) == 27
}

test "a second finger doesn't move the tape, and an interrupted drag springs back" {
  tab = open_tab("/")
  pull_to(tab, 8)
  width = tab.bounding_box(tape).width
  tab.finger_down(tape, width * 0.55, 40.0)
  tab.finger_down(tape, width * 0.9, 40.0, finger: 2)
  expect reading(tab) == 27
  tab.cancel_touch()
  expect reading(tab) == 8
}

test "the tape and its button show without scrolling on a small laptop" {
  tab = open_tab("/")
  tab.resize(1366, 660)
  expect is_inside(tab.bounding_box("Say it"), window_box(1366, 660))
}

test "the mark on the tape is last year's size for whatever is being measured" {
  tab = open_club([less_modest, modest], [])
  sizes: List<(Measure, Int, Int)> = [
    (:fish, 22, 23), (:boat, 45, 50), (:pine, 70, 80), (:pan, 24, 25), (:snow, 11, 13),
    (:ox, 14, 16), (:barn, 26, 29), (:road, 3, 5), (:stack, 31, 40), (:board, 37, 60),
  ]
  for (measure, last_year, this_year) in sizes {
    if not boasts.has(measure) { pick(tab, "Stretch the {measure.label}") }
    expect shown(tab, ".track .record") == "record {last_year}"
    say(tab, this_year)
  }

  for (measure, last_year, _) in sizes {
    pick(tab, "Retract the {measure.label}")
    expect shown(tab, ".track .record") == "record {last_year}"
  }
}

test "the record's mark is where the tape ends when it's pulled to the record" {
  tab = open_club([modest], less_modest[..4])
  mark = tab.attribute(css(".track .record"), "style")
  pull_to(tab, 11)
  expect mark == tab.attribute(css(".track .strip"), "style").map(it => it.replace("width", "left"))
  expect mark is some(style) and style.starts_with("left: 47.05")
}

test "a prop that last year's yarn didn't measure has no mark" {
  tab = open_tab("/")
  say(tab, 20)
  pick(tab, "Stretch the boat")
  expect tab.count(css(".track")) == 1 and tab.count(css(".track .record")) == 0
}

test "a prop that last year's yarn only inherited has its mark too" {
  tab = open_sequel(trilogy[..2], [])
  pick(tab, "Retract the ox")
  expect shown(tab, ".track .record") == "record 46"
}

const record_mark = css(".track .record")
const band = css(".settling")

// How far across the window something's middle is.
fn across(tab: BrowserTab, target: Str) -> F64 { middle(tab.bounding_box(target)).0 }

fn is_near(one: F64, other: F64) -> Bool { (one - other).abs() <= 1.0 }

// Where a size is across the window, going by the last number that's printed on the tape.
fn printed_at(tab: BrowserTab, size: Int) -> F64 {
  last = css(".mark:not(:has(+ .mark))")
  number = tab.texts(last)[0].to_int() else panic("a mark is a number")
  start = tab.bounding_box(tape).x
  start + (across(tab, last) - start) * F64(size) / F64(number)
}

fn hook_at(tab: BrowserTab) -> F64 { across(tab, css(".hook")) }

// Lets the tape come to rest.
fn rest_at(tab: BrowserTab, size: Int) {
  pull_to(tab, size)
  wait(1s)
}

// Drags the tape from its start to `x` pixels along the track, and lets it come to rest.
fn drag_to(tab: BrowserTab, x: F64) {
  tab.point_at(tape, 1.0, 40.0)
  tab.pointer_down()
  tab.point_at(tape, x, 40.0)
  tab.pointer_up()
  wait(1s)
}

test "the record and the band stand at their own numbers, and beyond the hook show where to pull" {
  set_time_limit(120s)
  (width, height) = each((1366, 800), (390, 844))
  tab = open_tab("/")
  tab.set_reduced_motion(true)
  tab.resize(width, height)
  rest_at(tab, 100)
  expect is_near(across(tab, record_mark), printed_at(tab, 9))
  tab.click("Say it")
  pick(tab, "Retract the fish")
  expect shown(tab, ".hint") == "3 to 9 ft would settle it."
  under = tab.bounding_box(band)
  expect is_near(under.x, printed_at(tab, 3)) and is_near(under.x + under.width, printed_at(tab, 9))

  for size in [9, 5] {
    rest_at(tab, size)
    (mark, settling) = (across(tab, record_mark), tab.bounding_box(band))
    expect is_near(settling.x + settling.width, mark)
    expect if size == 9 { is_near(hook_at(tab), mark) } else { hook_at(tab) < mark - 10.0 }
    drag_to(tab, mark - tab.bounding_box(tape).x)
    expect reading(tab) == 9
  }
}

// Something at `x` stands for `size`. That's by the printed numbers once the hook has reached it,
// and until then it's where the hook would have to go.
fn expect_stands_for(tab: BrowserTab, measure: Measure, size: Int, x: F64) {
  track = tab.bounding_box(tape)
  if size <= reading(tab) {
    expect is_near(x, printed_at(tab, size))
  } else {
    expect is_near(x, track.x + track.width * reach_of(measure, size)) and x > hook_at(tab)
  }
}

// The record's label is all on the lectern, and pointing at it fails if anything lies over it.
fn expect_label_readable(tab: BrowserTab) {
  label = tab.bounding_box(record_mark)
  expect is_inside(label, tab.bounding_box(css(".lectern")))
  for share in [0.05, 0.3, 0.5, 0.95] {
    tab.point_at(record_mark, label.width * share, label.height * 0.75)
  }
}

test "however far a tape is pulled, no mark contradicts its numbers, and the label can be read" {
  set_time_limit(120s)
  (width, record) = each((1366, honest), (1366, whopper), (320, honest), (390, modest))
  (measure, too_big) = each((Measure.fish, 60), (:snow, 50), (:road, 30), (:board, 300))
  tab = open_club([record], modest + [retract(measure, too_big)])
  tab.set_reduced_motion(true)
  tab.resize(width, 900)
  pick(tab, "Retract the {measure.label}")
  best = shown(tab, ".track .record").words().list()[1].to_int() else panic("it has a number")
  [low, high] = shown(tab, ".hint").words().list().filter_map(it => it.to_int())
    else panic("the hint has a range")
  for share in [0.3, 0.5, 0.75, 0.999] {
    drag_to(tab, tab.bounding_box(tape).width * share)
    under = tab.bounding_box(band)
    expect_stands_for(tab, measure, best, across(tab, record_mark))
    expect_stands_for(tab, measure, low, under.x)
    expect_stands_for(tab, measure, high, under.x + under.width)
    expect_label_readable(tab)
  }
}

// The record's mark and the green band, measured on the screen against the tape's printed numbers.
import test_tabs { BoundingBox, BrowserTab, css, open_tab, wait }
import ../helpers { pick, pull_to, reading, shown, tape }

with test_tabs

const record_mark = css(".track .record")
const band = css(".settling")

fn middle(box: BoundingBox) -> F64 { box.x + box.width / 2.0 }

fn is_near(one: F64, other: F64) -> Bool { (one - other).abs() <= 1.0 }

// Where a size is across the window, going by the last number that's printed on the tape.
fn printed_at(tab: BrowserTab, size: Int) -> F64 {
  last = css(".mark:not(:has(+ .mark))")
  number = tab.texts(last)[0].to_int() else panic("a mark is a number")
  start = tab.bounding_box(tape).x
  start + (middle(tab.bounding_box(last)) - start) * F64(size) / F64(number)
}

fn hook_at(tab: BrowserTab) -> F64 { middle(tab.bounding_box(css(".hook"))) }

// Lets the tape come to rest.
fn rest_at(tab: BrowserTab, size: Int) {
  pull_to(tab, size)
  wait(1s)
}

test "the record and the band stand at their own numbers, and beyond the hook show where to pull" {
  set_time_limit(120s)
  (width, height) = each((1366, 800), (390, 844))
  tab = open_tab("/")
  tab.set_reduced_motion(true)
  tab.resize(width, height)
  rest_at(tab, 100)
  expect is_near(middle(tab.bounding_box(record_mark)), printed_at(tab, 9))
  tab.click("Say it")
  pick(tab, "Retract the fish")
  expect shown(tab, ".hint") == "3 to 9 ft would settle it."
  under = tab.bounding_box(band)
  expect is_near(under.x, printed_at(tab, 3)) and is_near(under.x + under.width, printed_at(tab, 9))

  for size in [9, 5] {
    rest_at(tab, size)
    (mark, settling) = (middle(tab.bounding_box(record_mark)), tab.bounding_box(band))
    expect is_near(settling.x + settling.width, mark)
    expect if size == 9 { is_near(hook_at(tab), mark) } else { hook_at(tab) < mark - 10.0 }
    tab.point_at(tape, mark - tab.bounding_box(tape).x, 40.0)
    tab.click(tape)
    expect reading(tab) == 9
  }
}

import test_tabs { BrowserTab, css, open_tab }
import ./helpers { is_within_width, open_sequel, pick, say, shown, tell_small_tale }
import ./rules/helpers as made { small, trilogy, whopper }

with test_tabs

test "starting over asks first, and keeps the records" {
  tab = open_tab("/")
  tell_small_tale(tab)
  pick(tab, "On to the contest of 1909")
  say(tab, 20)
  pick(tab, "Start over")
  pick(tab, "Keep telling it")
  expect shown(tab, "#applause") == "255"
  pick(tab, "Stretch the boat")
  pick(tab, "Start over")
  pick(tab, "Throw it away")
  expect shown(tab, "#applause, #to-beat") == "0 | 212" and shown(tab, ".gauge") == "fish 3 ft"
}

test "the hall and the front page fit a phone" {
  tab = open_tab("/")
  tab.resize(360, 740)
  say(tab, 100)
  expect not tab.overflows_horizontally(css("html"))
  pick(tab, "Take back the 100 ft fish")
  tab.press("end")
  expect not tab.overflows_horizontally(css("html"))
  pick(tab, "Record book")
  pick(tab, "Read the yarn of 1907")
  expect not tab.overflows_horizontally(css("html"))
}

// There are `count` of these, each within the width of `frame`, which is within the window's.
fn expect_readable(tab: BrowserTab, frame: Str, selector: Str, count: Int) {
  outer = tab.bounding_box(css(frame))
  boxes = tab.bounding_boxes(css("{frame} {selector}"))
  expect boxes.size == count
  for box in boxes { expect is_within_width(box, outer) }

  expect is_within_width(outer, tab.bounding_box(css("html")))
  expect not tab.overflows_horizontally(css(frame)) and not tab.overflows_horizontally(css("html"))
}

test "the choice, the ribbons and the record book fit a laptop and a phone" {
  set_time_limit(120s)
  (width, height) = each((1366, 800), (800, 600), (390, 844), (320, 640))
  choosing = open_sequel([whopper], [])
  choosing.resize(width, height)
  expect_readable(choosing, ".choice", ":is(button, li)", 11)
  choosing.close()

  tab = open_sequel(trilogy[..2], trilogy[2])
  tab.resize(width, height)
  expect_readable(tab, ".scores", "div", 3)
  expect_readable(tab, ".ledger", ".ribbon", 2)
  pick(tab, "Swear it’s all true")
  expect_readable(tab, ".gazette", ".ribbon", 2)
  pick(tab, "Record book")
  expect_readable(tab, "dialog", "tbody td", 32)
}

test "nothing that's pressed at random breaks the page" {
  set_time_limit(120s)
  tab = open_tab("/")
  tab.set_reduced_motion(true)
  say(tab, 60)
  tab.run_random_steps(150)
}

test "nothing that's pressed at random breaks a sequel" {
  set_time_limit(120s)
  tab = open_sequel(each([small], trilogy[..2]), trilogy[2][..1])
  tab.set_reduced_motion(true)
  tab.run_random_steps(75)
}

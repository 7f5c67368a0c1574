import test_tabs { BrowserTab, css, open_tab }
import ./helpers {
  is_inside, is_within_width, open_sequel, pick, pull_to, reading, say, shown, tape,
  tell_small_tale, window_box,
}
import ./rules/helpers as made { small, trilogy, whopper }

with test_tabs

test "the words, the picture and the applause follow the tape" {
  tab = open_tab("/")
  expect tab.is_disabled("Say it") and shown(tab, "#to-beat") == "192"
  pull_to(tab, 14)
  expect shown(tab, ".line") == "“I hooked a pike on Lake Perhaps, and it was 14 ft long.”"
  expect shown(tab, ".gauge") == "fish 14 ft" and shown(tab, ".gain") == "+165 applause"
  expect shown(tab, "#applause") == "0"
  tab.click("Say it")
  expect shown(tab, "#applause") == "165"
}

test "the tape stops at its ends, and comes straight back from them" {
  tab = open_tab("/")
  tab.click("A little less")
  expect reading(tab) == 3
  tab.click("A little more")
  expect reading(tab) == 4
  tab.press_in(tape, "end")
  tab.press("PageUp")
  tab.press("left")
  expect reading(tab) == 99
}

test "a double click states one boast" {
  tab = open_tab("/")
  pull_to(tab, 3)
  tab.double_click("Say it")
  expect shown(tab, ".lectern h2") == "Boast 2 of 4 · The Storm" and tab.is_disabled("Say it")
}

test "the tape follows a drag, and stays where it's let go" {
  tab = open_tab("/")
  width = tab.bounding_box(tape).width
  tab.point_at(tape, width * 0.1, 40.0)
  tab.pointer_down()
  tab.point_at(tape, width * 0.55, 40.0)
  tab.pointer_up()
  tab.point_at(tape, width * 0.9, 40.0)
  expect reading(tab) == 27
}

test "a second finger doesn't move the tape, and an interrupted drag springs back" {
  tab = open_tab("/")
  pull_to(tab, 8)
  width = tab.bounding_box(tape).width
  tab.finger_down(tape, width * 0.55, 40.0)
  tab.finger_down(tape, width * 0.9, 40.0, finger: 2)
  expect reading(tab) == 27
  tab.cancel_touch()
  expect reading(tab) == 8
}

test "starting over asks first, and keeps the records" {
  tab = open_tab("/")
  tell_small_tale(tab)
  pick(tab, "On to the contest of 1909")
  say(tab, 20)
  pick(tab, "Start over")
  pick(tab, "Keep telling it")
  expect shown(tab, "#applause") == "255"
  pick(tab, "Stretch the boat")
  pick(tab, "Start over")
  pick(tab, "Throw it away")
  expect shown(tab, "#applause, #to-beat") == "0 | 212" and shown(tab, ".gauge") == "fish 3 ft"
}

test "the room gets louder with the claim, and goes quiet at a retraction" {
  tab = open_tab("/")
  expect shown(tab, ".noise") == "Somebody coughs." and tab.count(css(".cheering")) == 0
  pull_to(tab, 27)
  expect shown(tab, ".noise") == "Whoops and whistles!" and tab.count(css(".cheering")) == 14
  say(tab, 100)
  expect shown(tab, ".noise") == "The roof is coming off!" and tab.count(css(".cheering")) == 26
  pick(tab, "Retract the fish")
  say(tab, 99)
  expect shown(tab, ".noise") == "Somebody coughs."
}

test "the hall and the front page fit a phone" {
  tab = open_tab("/")
  tab.resize(360, 740)
  say(tab, 100)
  expect not tab.overflows_horizontally(css("html"))
  pick(tab, "Take back the 100 ft fish")
  tab.press("end")
  expect not tab.overflows_horizontally(css("html"))
  pick(tab, "Record book")
  pick(tab, "Read the yarn of 1907")
  expect not tab.overflows_horizontally(css("html"))
}

// There are `count` of these, each within the width of `frame`, which is within the window's.
fn expect_readable(tab: BrowserTab, frame: Str, selector: Str, count: Int) {
  outer = tab.bounding_box(css(frame))
  boxes = tab.bounding_boxes(css("{frame} {selector}"))
  expect boxes.size == count
  for box in boxes { expect is_within_width(box, outer) }

  expect is_within_width(outer, tab.bounding_box(css("html")))
  expect not tab.overflows_horizontally(css(frame)) and not tab.overflows_horizontally(css("html"))
}

test "the choice, the ribbons and the record book fit a laptop and a phone" {
  set_time_limit(120s)
  (width, height) = each((1366, 800), (800, 600), (390, 844), (320, 640))
  choosing = open_sequel([whopper], [])
  choosing.resize(width, height)
  expect_readable(choosing, ".choice", ":is(button, li)", 11)
  choosing.close()

  tab = open_sequel(trilogy[..2], trilogy[2])
  tab.resize(width, height)
  expect_readable(tab, ".scores", "div", 3)
  expect_readable(tab, ".ledger", ".rosette", 2)
  pick(tab, "Swear it’s all true")
  expect_readable(tab, ".gazette", ".rosette", 2)
  pick(tab, "Record book")
  expect_readable(tab, "dialog", "tbody td", 32)
}

test "the tape and its button show without scrolling on a small laptop" {
  tab = open_tab("/")
  tab.resize(1366, 660)
  expect is_inside(tab.bounding_box("Say it"), window_box(1366, 660))
}

test "nothing that's pressed at random breaks the page" {
  set_time_limit(120s)
  tab = open_tab("/")
  tab.set_reduced_motion(true)
  say(tab, 60)
  tab.run_random_steps(150)
}

test "nor does it break a sequel" {
  set_time_limit(120s)
  tab = open_sequel(each([small], trilogy[..2]), trilogy[2][..1])
  tab.set_reduced_motion(true)
  tab.run_random_steps(75)
}

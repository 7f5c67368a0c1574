import test_tabs { css, open_tab }
import ../helpers { explain, pick, pull_to, reading, say, shown, tape }

with test_tabs

test "the room gets louder with the claim, and goes quiet at a retraction" {
  tab = open_tab("/")
  expect shown(tab, ".noise") == "Somebody coughs." and tab.count(css(".cheering")) == 0
  pull_to(tab, 27)
  expect shown(tab, ".noise") == "Whoops and whistles!" and tab.count(css(".cheering")) == 14
  say(tab, 100)
  expect shown(tab, ".noise") == "The roof is coming off!" and tab.count(css(".cheering")) == 26
  pick(tab, "Retract the fish")
  say(tab, 99)
  expect shown(tab, ".noise") == "Somebody coughs."
}

test "the room's noise follows the tape up and down, and then an explanation" {
  tab = open_tab("/")
  tab.press_in(tape, "up")
  expect reading(tab) == 4 and shown(tab, ".noise") == "A few chuckles."
  tab.press("down")
  expect reading(tab) == 3 and shown(tab, ".noise") == "Somebody coughs."
  pull_to(tab, 10)
  expect shown(tab, ".noise") == "Knees are slapped."
  say(tab, 50)
  expect shown(tab, ".noise") == "They’re on their feet!"
  explain(tab, "mostly air")
  expect shown(tab, ".noise") == "Knees are slapped."
}

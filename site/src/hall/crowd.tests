import test_tabs { open_tab }
import ../helpers { explain, pull_to, reading, say, shown, tape }

with test_tabs

test "the room's noise follows the tape up and down, and then an explanation" {
  tab = open_tab("/")
  tab.press_in(tape, "up")
  expect reading(tab) == 4 and shown(tab, ".noise") == "A few chuckles."
  tab.press("down")
  expect reading(tab) == 3 and shown(tab, ".noise") == "Somebody coughs."
  pull_to(tab, 10)
  expect shown(tab, ".noise") == "Knees are slapped."
  say(tab, 50)
  expect shown(tab, ".noise") == "They’re on their feet!"
  explain(tab, "mostly air")
  expect shown(tab, ".noise") == "Knees are slapped."
}

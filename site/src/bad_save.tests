// What the page does with a save that it can't read.
import test_tabs { BrowserTab, open_tab, wait }
import ./helpers { say, shown, slot_key, tell_small_tale }

with test_tabs

const afresh = "Your saved tales couldn’t be read, so the contest starts afresh. The old save is kept in this browser."

fn notice(tab: BrowserTab) -> Text { shown(tab, ".notice p") }

fn saved_text(tab: BrowserTab) -> Text {
  tab.stored(:local, slot_key) else panic("nothing was saved")
}

test "a damaged size gets a notice, which stays until a move keeps the old text aside" {
  tab = open_tab("/")
  tell_small_tale(tab)
  damaged = saved_text(tab).replace("45", "999")
  tab.store(:local, slot_key, damaged)
  tab.reload()
  expect shown(tab, ".banner p").ends_with("1908") and notice(tab) == afresh
  wait(1m)
  expect notice(tab) == afresh
  expect saved_text(tab) == damaged and tab.stored_keys(:local) == [slot_key]
  say(tab, 3)
  expect notice(tab) == "" and tab.stored(:local, "{slot_key}.unread") == damaged
  tab.reload()
  expect notice(tab) == "" and shown(tab, ".measurement b") == "3 ft"
}

test "a save that's cut off gets the notice, and a first visit or a cleared save doesn't" {
  tab = open_tab("/")
  expect notice(tab) == ""
  tell_small_tale(tab)
  whole = saved_text(tab)
  tab.store(:local, slot_key, whole.first_bytes(whole.size / 2))
  tab.reload()
  expect notice(tab) == afresh
  tab.store(:local, slot_key, none)
  expect notice(tab) == ""
  tab.reload()
  expect notice(tab) == ""
}

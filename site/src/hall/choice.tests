import test_tabs { BrowserTab, open_tab }
import ../helpers {
  objection, open_club, open_sequel, pick, say, shown, start_over, take_back, tell_small_tale,
}
import ../rules/helpers as made { honest, whopper }

with test_tabs

fn chosen(tab: BrowserTab) -> Text { shown(tab, ".choice [aria-pressed=true]") }

test "the sequel is offered from 1909 on, is told only if it's chosen, and outlasts a reload" {
  tab = open_tab("/")
  expect not tab.is_visible("The sequel")
  tell_small_tale(tab)
  pick(tab, "On to the contest of 1909")
  expect chosen(tab) == "A fresh tale" and shown(tab, ".choice li") == "frying pan 10 ft"
  say(tab, 8)
  expect objection(tab) == "Mabel objects | 8 ft | 3 ft" and not tab.is_visible("The sequel")
  start_over(tab)
  pick(tab, "The sequel")
  tab.reload()
  expect chosen(tab) == "The sequel" and shown(tab, "#applause") == "0"
  expect shown(tab, ".measurement > :not(button)") == "frying pan | last year’s | 10 ft"
  say(tab, 8)
  expect objection(tab) == "" and shown(tab, "#applause") == "75"
  start_over(tab)
  expect chosen(tab) == "A fresh tale" and shown(tab, ".ledger") == ""
}

test "the choice shows all that the sequel would inherit, or that there's nothing" {
  expect shown(open_club([whopper], []), ".choice li")
    == "boat 200 ft | pine 200 ft | frying pan 50 ft | ox 46 ft | barn 100 ft | mostly air | oily fish | rich soil | curled up"
  expect shown(open_club([whopper, honest], []), ".choice :is(.inherits, li)")
    == "The sequel is part 2, and inherits nothing."
}

test "going back to a fresh tale drops a retraction that was being lined up" {
  tab = open_sequel([whopper], [])
  pick(tab, "Retract the ox")
  pick(tab, "A fresh tale")
  expect shown(tab, ".lectern h2") == "Boast 1 of 4 · The Catch"
    and shown(tab, ".ledger, .yarn") == ""
  tab.reload()
  expect chosen(tab) == "A fresh tale"
}

test "a retraction before the fish is a first move, and is in the yarn" {
  tab = open_sequel([whopper], [])
  take_back(tab, "ox", 40)
  expect shown(tab, ".choice") == "" and not tab.is_disabled("Start over")
  expect shown(tab, ".prose del") == "46 ft"
  expect shown(tab, ".prose b") == "200 ft | 200 ft | 50 ft | 100 ft | 40 ft"
  expect shown(tab, ".measurement:has(small) span") == "boat | pine | frying pan | barn"
}

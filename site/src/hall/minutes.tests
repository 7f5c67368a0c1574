import test_tabs { css, open_tab }
import ../helpers { exaggerate, explain, pick, pull_to, reading, say, shown }

with test_tabs

test "the ledger lists what stands, and what each explanation does" {
  tab = open_tab("/")
  say(tab, 13)
  explain(tab, "mostly air")
  exaggerate(tab, "frying pan", 15)
  expect shown(tab, ".measurement span, .measurement b") == "fish | 13 ft | frying pan | 15 ft"
  expect shown(tab, ".accepted .eases") == "boat’s load ÷ 3 | ox’s load ÷ 3"
  expect shown(tab, ".accepted .backfires") == "helpings × 3"
}

test "a number can be retracted unprompted, and that can reopen a settled challenge" {
  tab = open_tab("/")
  say(tab, 8)
  exaggerate(tab, "frying pan", 8)
  expect tab.count(css(".speech")) == 0
  pick(tab, "Retract the fish")
  say(tab, 9)
  expect shown(tab, ".speech h2") == "Mabel objects"
  expect shown(tab, ".prose del") == "8 ft" and shown(tab, ".prose b") == "8 ft | 9 ft"
  expect shown(tab, ".measurement b") == "9 ft | 8 ft"
}

test "a half-pulled boast isn't carried into a retraction" {
  tab = open_tab("/")
  say(tab, 3)
  pull_to(tab, 30)
  pick(tab, "Retract the fish")
  expect reading(tab) == 3 and tab.is_disabled("Say it")
}

test "a stated size stands in the yarn until its retraction has been said" {
  tab = open_tab("/")
  say(tab, 3)
  pick(tab, "Retract the fish")
  pull_to(tab, 9)
  expect shown(tab, ".prose b") == "3 ft" and shown(tab, ".prose del") == ""
  pick(tab, "Say it")
  expect shown(tab, ".prose b") == "9 ft" and shown(tab, ".prose del") == "3 ft"
}

import test_tabs { BrowserTab }
import ../helpers { objection, open_club, open_sequel, pick, pull_to, shown, start_over, take_back }
import ../rules/helpers as made { honest, small, whopper }

with test_tabs

// The applause and the number of ribbons, and then each boast that has one in the ledger.
fn standing(tab: BrowserTab) -> Text {
  shown(tab, "#applause, #ribbons, .measurement:has(.ribbon) > span")
}

test "a ribbon follows the size as it stands, and shows before it's won or lost" {
  tab = open_sequel([small], [])
  pull_to(tab, 9)
  expect shown(tab, ".prospect, .gain") == "That wins a ribbon, worth 150. | +240 applause"
  expect standing(tab) == "0 | 0"
  pull_to(tab, 8)
  expect shown(tab, ".prospect") == "Beat last year’s 8 ft for a ribbon."
  tab.click("Say it")
  expect standing(tab) == "75 | 0"
  take_back(tab, "fish", 9)
  expect standing(tab) == "180 | 1 | fish"
  pick(tab, "Retract the fish")
  expect shown(tab, ".prospect") == "That keeps its ribbon."
  pull_to(tab, 8)
  expect shown(tab, ".prospect, .gain") == "That loses its ribbon, worth 150. | −225 applause"
  tab.click("Say it")
  expect standing(tab) == "−45 | 0"
}

test "there's no ribbon for a tie at the tape's end, for a prop, or in a fresh tale" {
  tab = open_sequel([whopper], [])
  pull_to(tab, 100)
  expect shown(tab, ".prospect") == "No ribbon: last year’s took the whole tape."
  tab.click("Say it")
  pick(tab, "Retract the ox")
  expect standing(tab) == "1,455 | 0" and shown(tab, ".prospect") == ""
  fresh = open_club([small], [])
  pull_to(fresh, 9)
  expect shown(fresh, "#ribbons, .prospect, .gain") == "+90 applause"
}

test "shrinking last year's ox costs its rate, on top of the retraction" {
  tab = open_sequel([whopper], honest[..3])
  take_back(tab, "ox", 5)
  expect standing(tab) == "−183 | 0" and objection(tab) == ""
  start_over(tab)
  pick(tab, "The sequel")
  take_back(tab, "ox", 40)
  expect standing(tab) == "−78 | 0"
}

import test_tabs { css, open_tab }
import ../helpers { chalked, exaggerate, open_club, pick, pull_to, say, shown, store_club }
import ../rules/club { Club }
import ../rules/helpers as made { modest, random_game, retract, state }
import ../rules/tale { Move }

with test_tabs

test "a challenge shows its arithmetic, and where each number came from" {
  tab = open_tab("/")
  say(tab, 15)
  expect shown(tab, ".speech h2") == "Gus objects"
  expect shown(tab, ".question")
    .starts_with("“That’s 1,687 lb of fish, and a boat of 12 ft goes under past 432.")
  expect chalked(tab) == "15 × 15 × 15 ÷ 2 12 × 12 × 3"
  expect shown(tab, ".total") == "The load aboard 1,687 lb | The boat carries 432 lb"
  expect tab.texts(css(".factor small")) == [
    "your fish", "your fish", "your fish", "as for a wet log", "usual boat", "usual boat",
    "boatwright’s rule",
  ]
  expect tab.has_text(css(".verdict"), "1,687 is more than 432.")
  expect tab.is_visible("The fraction is dropped, in your favor.")
}

test "an honest fish goes unchallenged" {
  tab = open_tab("/")
  say(tab, 3)
  expect tab.count(css(".speech")) == 0 and tab.has_text(css(".lull"), "No objections")
}

test "the listeners grow doubtful as the tape passes what they'd believe" {
  tab = open_tab("/")
  expect shown(tab, ".doubtful b") == ""
  pull_to(tab, 9)
  expect shown(tab, ".doubtful b") == "Mabel"
  pull_to(tab, 10)
  expect shown(tab, ".doubtful b") == "Gus | Mabel"
  tab.click("Say it")
  expect shown(tab, ".objecting b") == "Gus" and shown(tab, ".doubtful b") == "Mabel"
}

test "a listener will show the sums that came out right too" {
  tab = open_tab("/")
  pick(tab, css(".seat", showing: "Gus"))
  expect tab.is_visible("Nothing you’ve said so far concerns a carpenter.")
  pick(tab, "Close")
  say(tab, 3)
  pick(tab, css(".seat", showing: "Gus"))
  expect shown(tab, "dialog .total b") == "13 lb | 432 lb | 12 ft | 40 ft"
}

test "each listener's notebook has their own sums, and nobody else's" {
  tab = open_club([], modest)
  for (listener, totals) in [
    ("Gus", "5,324 lb | 6,075 lb | 45 ft | 70 ft | 110 lb | 130 lb | 52 ft | 70 ft"),
    (
      "Mabel",
      "22 ft | 24 ft | 288 lb | 320 lb | 420 flapjacks | 1,550 flapjacks | 31 ft | 96 ft | 74 helpings | 1,452 helpings",
    ),
    (
      "Miss Pruitt",
      "140 years | 200 years | 5,324 lb | 7,840 lb | 11 ft | 14 ft | 94 minutes | 480 minutes | 37 people | 150 people",
    ),
  ] {
    pick(tab, css(".seat", showing: listener))
    expect shown(tab, "dialog .total b") == totals
    pick(tab, "Close")
  }
}

test "a question quotes what was said, and not what's on the tape" {
  tab = open_tab("/")
  say(tab, 15)
  pick(tab, "Stretch the boat")
  pull_to(tab, 20)
  expect shown(tab, ".question")
    .starts_with("“That’s 1,687 lb of fish, and a boat of 12 ft goes under past 432.")
}

test "Miss Pruitt concedes an ox that's in to her horn tips, and objects to one a foot shorter" {
  ox = each(8, 7)
  tab = open_tab("/")
  for size in [3, 8] { say(tab, size) }

  expect shown(tab, ".speech h2, .total b") == "Miss Pruitt objects | 8 ft | 5 ft"
  exaggerate(tab, "ox", ox)
  if ox == 8 {
    expect shown(tab, ".concession")
      == "Miss Pruitt: “The snow comes no higher than her horn tips. Proceed.”"
    expect shown(tab, "#applause") == "79" and tab.count(css(".speech")) == 0
  } else {
    expect shown(tab, ".speech h2, .total b") == "Miss Pruitt objects | 8 ft | 7 ft"
    expect shown(tab, ".question")
      == "“An ox of 7 ft, sunk 8 ft into the snow. That’s over her horn tips. Would you tell the class how you found her again?”"
  }
}

const unchallenged = "No objections so far. Pick a listener to look over their sums."
const satisfied = "The listeners are satisfied for now. Pick one to look over their sums."

test "there are no objections so far only until somebody objects, and again in the next tale" {
  tab = open_tab("/")
  say(tab, 3)
  expect shown(tab, ".lull") == unchallenged
  pick(tab, "Start over")
  pick(tab, "Throw it away")
  say(tab, 8)
  exaggerate(tab, "frying pan", 10)
  expect shown(tab, ".lull") == satisfied
  say(tab, 5)
  expect shown(tab, ".lull") == satisfied
  tab.reload()
  expect shown(tab, ".lull") == satisfied
  for size in [3, 45] { say(tab, size) }

  pick(tab, "Swear it’s all true")
  pick(tab, "On to the contest of 1909")
  say(tab, 3)
  expect shown(tab, ".lull") == unchallenged
}

// A retraction can raise the first objection, and another can leave no trace of it in the sizes.
const second_thoughts: List<Move> = [
  state(:fish, 3), state(:snow, 2), retract(:snow, 3), retract(:fish, 20), retract(:fish, 3),
  state(:road, 1),
]

test "all through a game, the lull goes by whether the page has shown an objection" {
  set_time_limit(120s)
  game = each(0..=8)
  tab = open_tab("/")
  tab.set_frame_rate(4)
  var told = Club(), was_heckled = false
  for move in if game == 0 { second_thoughts } else { random_game(game) } {
    expect told.play(move)
    store_club(tab, told)
    if tab.count(css(".speech")) > 0 {
      was_heckled = true
      expect shown(tab, ".lull") == ""
    } else {
      expect shown(tab, ".lull") == if was_heckled { satisfied } else { unchallenged }
    }
  }
}

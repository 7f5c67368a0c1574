import test_tabs { BrowserTab, css, open_tab }
import ../helpers {
  chalked, exaggerate, explain, objection, open_club, open_sequel, pick, pull_to, reading, say,
  shown, take_back, tape,
}
import ../rules/helpers as made { honest, small, state, whopper }

with test_tabs

fn after_fish(size: Int) -> BrowserTab {
  tab = open_tab("/")
  say(tab, size)
  tab
}

test "a bigger boat settles the carpenter, and the slate shows when it's big enough" {
  tab = after_fish(20)
  pick(tab, "Stretch the boat")
  expect tab.is_focused(tape) and shown(tab, ".hint") == "37 to 250 ft would settle it."
  pull_to(tab, 36)
  expect shown(tab, ".verdict") == "4,000 is more than 3,888. It doesn’t add up."
  tab.press("right")
  expect shown(tab, ".verdict") == "4,000 is no more than 4,107. That adds up."
  tab.press("enter")
  expect shown(tab, ".concession") == "Gus: “Huh. She’d float.”"
  expect shown(tab, ".speech h2") == "Mabel objects" and shown(tab, "#applause") == "280"
}

test "the hint gives a single size as the only one, at either end of a tape" {
  tab = open_sequel([whopper], [state(:fish, 100), state(:snow, 60)])
  pick(tab, "Stretch the ox")
  expect shown(tab, ".hint") == "Only 60 ft would settle it."
  take_back(tab, "snow", 59)
  pick(tab, "Stretch the ox")
  expect shown(tab, ".hint") == "59 to 60 ft would settle it."
  tab.close()

  fresh = open_club([], [state(:fish, 4)])
  pick(fresh, "Take back the 4 ft fish")
  expect shown(fresh, ".hint") == "Only 3 ft would settle it."
}

test "an exaggeration has to be bigger than usual" {
  tab = after_fish(20)
  pick(tab, "Stretch the boat")
  pull_to(tab, 12)
  tab.press("enter")
  expect tab.is_disabled("Say it") and shown(tab, "#applause") == "255"
}

test "a boat that fell short stands until it's retracted, which costs applause" {
  tab = after_fish(20)
  exaggerate(tab, "boat", 30)
  expect tab.is_visible("You said 30 ft for the boat, and that stands.")
  expect not tab.is_visible("Stretch the boat") and tab.count(css(".concession")) == 0
  pick(tab, "Take back the 30 ft boat")
  expect reading(tab) == 30 and tab.is_disabled("Say it")
  pull_to(tab, 40)
  expect shown(tab, ".line") == "“Did I say 30 ft for the boat? I take that back. It was 40 ft.”"
  expect shown(tab, ".gain") == "−50 applause"
  tab.click("Say it")
  expect shown(tab, "#applause") == "223"
}

test "an answer that's abandoned changes nothing, and isn't carried into the next" {
  tab = after_fish(20)
  pick(tab, "Take back the 20 ft fish")
  pull_to(tab, 50)
  tab.press("escape")
  expect shown(tab, ".gauge") == "fish 20 ft | boat 12 ft"
  pick(tab, "Explain: mostly air")
  expect chalked(tab) == "20 × 20 × 20 ÷ 2 ÷ 3 12 × 12 × 3"
  pick(tab, "Never mind")
  expect chalked(tab) == "20 × 20 × 20 ÷ 2 12 × 12 × 3"
    and shown(tab, "#explain small") == "4 of 4 left"
  pick(tab, "Stretch the boat")
  expect reading(tab) == 12 and shown(tab, "#applause") == "255"
}

test "each explanation says whether it would be enough" {
  tab = after_fish(13)
  expect shown(tab, ".answer small") == "Settles it. | Helps, but isn’t enough."
}

test "an explanation on offer says whose sum it would make worse, if anyone's" {
  tab = after_fish(20)
  tripled = "It would triple Mabel’s sum for the helpings."
  expect shown(tab, ".backfire") == tripled and tab.has_text("Explain: mostly air", tripled)
  expect tab.attribute("Explain: mostly air", "aria-description") == tripled
  expect tab.is_visible("Explain: oily fish")
}

test "what the carpenter accepted helps with the teacher, and comes back to bite with the cook" {
  tab = after_fish(13)
  explain(tab, "mostly air")
  exaggerate(tab, "frying pan", 13)
  say(tab, 2)
  expect shown(tab, ".lectern h2") == "Boast 3 of 4 · The Way Home"
  say(tab, 1)
  say(tab, 100)
  expect chalked(tab) == "100 × 2 × 3 13 × 13 × 3"
  expect shown(tab, ".question")
    .ends_with("You said yourself it was mostly air, and air isn’t filling.”")
}

test "the explanations run out after four" {
  tab = after_fish(100)
  pick(tab, "Stretch the boat")
  expect shown(tab, ".hint") == "Nothing on this tape would settle it alone."
  pick(tab, "Never mind")
  explain(tab, "mostly air")
  explain(tab, "oily fish")
  expect tab.is_visible("You’ve used every explanation that bears on this.")
  exaggerate(tab, "boat", 200)
  explain(tab, "green timber")
  exaggerate(tab, "pine", 200)
  expect tab.is_visible("That’s a local fact. No tape will stretch it.")
  explain(tab, "rich soil")
  expect tab.is_visible("The room has swallowed all it can.") and tab.count(css(".answer.sly")) == 0
}

test "a retracted boast keeps the applause of the explanations that it led to" {
  tab = after_fish(20)
  explain(tab, "mostly air")
  explain(tab, "oily fish")
  pick(tab, "Retract the fish")
  say(tab, 3)
  expect shown(tab, "#applause") == "20"
}

test "last year's pan can be stretched once, and only to a bigger size" {
  tab = open_sequel([small], [])
  say(tab, 11)
  expect shown(tab, "#applause") == "270" and objection(tab) == "Gus objects | 665 lb | 432 lb"
  exaggerate(tab, "boat", 15)
  expect objection(tab) == "Mabel objects | 11 ft | 10 ft"
  expect shown(tab, ".factor small") == "your fish | last year’s frying pan"
  expect shown(tab, ".question").ends_with("You swore to that 10 ft frying pan last year.”")
  expect tab.is_visible("Take back the 10 ft frying pan")
  pick(tab, "Stretch the frying pan")
  tab.press("PageDown")
  expect reading(tab) == 10 and tab.is_disabled("Say it")
  expect shown(tab, ".hint") == "11 to 100 ft would settle it."
  tab.press("right")
  expect shown(tab, ".line")
    == "“The frying pan has grown. Last year it was 10 ft, and now it’s 11 ft across.”"
  tab.click("Say it")
  expect shown(tab, "#applause") == "275"
  take_back(tab, "fish", 12)
  take_back(tab, "boat", 17)
  expect objection(tab) == "Mabel objects | 12 ft | 11 ft"
  expect shown(tab, ".factor small") == "your fish | your frying pan"
  expect shown(tab, ".exaggerations :is(p, button)")
    == "You said 11 ft for the frying pan, and that stands."
}

test "an inherited prop at its tape's end can't grow, but can be taken back" {
  first = [
    state(:fish, 10), state(:boat, 250), :explain(:green), state(:pine, 125), :explain(:soil),
    state(:pan, 10),
  ]
  tab = open_sequel([first + honest[1..]], [state(:fish, 100)])
  expect shown(tab, ".exaggerations :is(p, button)")
    == "The boat is at the end of its tape, at 250 ft. It can’t grow."
  pick(tab, "Take back the 250 ft boat")
  pull_to(tab, 12)
  expect shown(tab, ".line") == "“Did I say 250 ft for the boat? I take that back. It was 12 ft.”"
}

test "Mabel doesn't wait to hear of last year's ox" {
  tab = open_sequel([whopper], [])
  for size in [3, 1, 1] { say(tab, size) }

  expect objection(tab) == "Mabel objects | 230 flapjacks | 100 flapjacks"
  expect shown(tab, ".factor:is(.yours, .sly) small") == "your road | last year’s ox | rich soil"
  take_back(tab, "ox", 5)
  expect objection(tab) == ""
}

test "a sequel's explanations run out after three" {
  tab = open_sequel([whopper], [])
  say(tab, 100)
  expect shown(tab, "#applause") == "1,455" and objection(tab) == ""
  say(tab, 60)
  expect shown(tab, "#applause, #explain small") == "2,195 | 3 of 3 left"
  expect objection(tab) == "Miss Pruitt objects | 60 ft | 46 ft"
  expect tab.has_text(
    "Explain: snowshoes",
    "It would double Miss Pruitt’s sum for the travel time.",
  )
  expect tab.has_text("Explain: cold snap", "It would double Mabel’s sum for the ox’s feed.")
  for label in ["cold snap", "popcorn snow", "all downhill"] { explain(tab, label) }

  say(tab, 20)
  exaggerate(tab, "flapjack stack", 92)
  say(tab, 151)
  expect objection(tab) == "Miss Pruitt objects | 151 people | 150 people"
  expect shown(tab, "#applause, #explain small, .answer.sly") == "3,234 | 0 of 3 left"
}

import test_tabs { BrowserTab, css, open_tab }
import ../helpers {
  enough_button, exaggerate, explain, is_inside, objection, open_club, open_sequel, pick, pull_to,
  saved_text, say, shown, window_box,
}
import ../rules/helpers as made { small, state, whopper }

with test_tabs

// What the button says. It's empty if there isn't one.
fn offer(tab: BrowserTab) -> Text { shown(tab, ".enough") }

test "three presses of Just enough tell the same yarn as six pulls of the tape" {
  set_time_limit(180s)
  tab = open_tab("/")
  say(tab, 22)
  expect offer(tab) == "Just enough: boat 43 ft, pine 43 ft, frying pan 22 ft, +72 applause"
  pick(tab, enough_button)
  expect shown(tab, "#applause") == "357" and offer(tab) == ""
  say(tab, 10)
  expect offer(tab) == "Just enough: ox 12 ft, barn 20 ft, +25 applause"
  pick(tab, enough_button)
  say(tab, 3)
  expect offer(tab) == "Just enough: flapjack stack 8 ft, +6 applause"
  pick(tab, enough_button)
  say(tab, 37)

  by_hand = open_tab("/", browser: "other")
  say(by_hand, 22)
  for (prop, size) in [("boat", 43), ("pine", 43), ("frying pan", 22)] {
    exaggerate(by_hand, prop, size)
  }

  say(by_hand, 10)
  for (prop, size) in [("ox", 12), ("barn", 20)] { exaggerate(by_hand, prop, size) }

  say(by_hand, 3)
  exaggerate(by_hand, "flapjack stack", 8)
  say(by_hand, 37)

  for teller in [tab, by_hand] { pick(teller, "Swear it’s all true") }

  expect shown(tab, ".figures > :last-child .figure") == "553"
  expect shown(tab, ".prose").contains("Gus asked where I got the keel. I cut the timber")
  expect shown(tab, ".gazette") == shown(by_hand, ".gazette")
  expect saved_text(tab) == saved_text(by_hand)
}

test "Just enough works from the keyboard, and stops at the lard" {
  tab = open_tab("/")
  pull_to(tab, 30)
  tab.press("enter")
  expect offer(tab) == "Just enough: boat 68 ft, pine 68 ft, frying pan 30 ft, +138 applause"
  for _ in 0..2 { tab.press("tab") }

  expect tab.is_focused(enough_button)
  tab.press(each("enter", "space"))
  expect shown(tab, "#applause") == "543" and objection(tab) == "Mabel objects | 450 lb | 320 lb"
  expect offer(tab) == "" and tab.is_focused(css(".lectern"))
}

test "Just enough isn't offered until some size on the tape would do" {
  tab = open_tab("/")
  say(tab, 100)
  expect shown(tab, ".speech h2") == "Gus objects"
  expect offer(tab) == "" and tab.is_visible("Stretch the boat")
  explain(tab, "mostly air")
  expect offer(tab) == "Just enough: boat 236 ft, pine 236 ft, +420 applause"
  pick(tab, enough_button)
  expect shown(tab, "#applause") == "1,915"
  expect objection(tab) == "Miss Pruitt objects | 472 years | 200 years"
  expect shown(tab, ".measurement :is(span, b)").lower_ascii()
    == "fish | 100 ft | boat | 236 ft | pine | 236 ft"
}

test "Just enough follows an explanation, and uses none itself" {
  tab = open_tab("/")
  say(tab, 20)
  expect offer(tab) == "Just enough: boat 37 ft, frying pan 20 ft, +59 applause"
  explain(tab, "oily fish")
  expect offer(tab) == "Just enough: boat 26 ft, frying pan 20 ft, +48 applause"
  pick(tab, enough_button)
  expect shown(tab, "#applause") == "343"
  say(tab, 1)
  expect shown(tab, "#explain small") == "3 of 4 left"
}

test "Just enough leaves a prop that has been stated to be retracted openly" {
  tab = open_tab("/")
  say(tab, 22)
  pick(tab, enough_button)
  say(tab, 20)
  expect offer(tab) == "Just enough: ox 12 ft, +21 applause"
  pick(tab, enough_button)
  expect objection(tab) == "Miss Pruitt objects | 20 ft | 12 ft" and offer(tab) == ""
  expect tab.is_visible("You said 12 ft for the ox, and that stands.")
}

test "Just enough says that an inherited prop has grown" {
  tab = open_sequel([small], [])
  say(tab, 11)
  expect offer(tab) == "Just enough: boat 15 ft, frying pan 11 ft, +5 applause"
  pick(tab, enough_button)
  expect shown(tab, "#applause") == "275"
  expect shown(tab, ".prose").ends_with(
    "Mabel asked what I fried it in. The frying pan has grown. Last year it was 10 ft, and now it’s 11 ft across."
  )
}

test "all of the Just enough button can be read on a laptop and a phone" {
  set_time_limit(120s)
  (width, height) = each((1366, 800), (390, 844))
  tab = open_sequel([whopper], [])
  tab.resize(width, height)
  say(tab, 100)
  say(tab, 60)
  pick(tab, "Stretch the ox")
  expect shown(tab, ".hint") == "Only 60 ft would settle it."
  pick(tab, "Never mind")
  expect offer(tab) == "Just enough: ox 60 ft, barn 120 ft, pine 240 ft, +102 applause"

  button = tab.bounding_box(enough_button)
  expect is_inside(button, window_box(width, height))
  expect not button.overlaps(tab.bounding_box(css(".stage")))
  for words in tab.bounding_boxes(css(".enough > *")) { expect is_inside(words, button) }

  expect not tab.overflows_horizontally(css("html"))
}

test "Just enough's widest prop fits the narrowest column" {
  tab = open_club([], [state(:fish, 3), state(:snow, 5), state(:road, 40)])
  tab.resize(each(320, 640, 992), 800)
  expect offer(tab)
    == "Just enough: ox 17 ft, flapjack stack 136 ft, frying pan 34 ft, +232 applause"
  expect not tab.overflows_horizontally(css("html, .lectern, .enough"))
}

// Whole games, read back from the page against sums done by hand. One meets all 14 objections.
import test_tabs { BrowserTab, css, open_tab }
import ./helpers {
  chalked, enough_button, exaggerate, explain, objection, pick, say, shown, take_back,
}

with test_tabs

// `sum` is the slate's factors, then its totals. `sizes` are those that the picture has a tape on.
fn expect_challenge(tab: BrowserTab, listener: Str, sum: (Str, Str), sizes: Str) {
  expect shown(tab, ".speech h2") == "{listener} objects" and shown(tab, ".objecting b") == listener
  expect chalked(tab) == sum.0 and shown(tab, ".total b") == sum.1
  expect tab.has_text(css(".verdict"), "It doesn’t add up.")
  expect shown(tab, ".gauge") == sizes
}

fn tell_the_catch(tab: BrowserTab) {
  say(tab, 16)
  expect_challenge(
    tab,
    "Gus",
    ("16 × 16 × 16 ÷ 2 12 × 12 × 3", "2,048 lb | 432 lb"),
    "fish 16 ft | boat 12 ft",
  )
  exaggerate(tab, "boat", 45)
  expect_challenge(tab, "Gus", ("45 40", "45 ft | 40 ft"), "boat 45 ft | pine 40 ft")
  exaggerate(tab, "pine", 110)
  expect_challenge(tab, "Miss Pruitt", ("110 × 2 200", "220 years | 200 years"), "pine 110 ft")
  explain(tab, "rich soil")
  expect_challenge(tab, "Mabel", ("16 3", "16 ft | 3 ft"), "fish 16 ft | frying pan 3 ft")
  exaggerate(tab, "frying pan", 26)
  expect_challenge(tab, "Mabel", ("26 × 26 ÷ 2 320", "338 lb | 320 lb"), "frying pan 26 ft")
  explain(tab, "oily fish")
}

fn tell_the_storm(tab: BrowserTab) {
  say(tab, 24)
  expect_challenge(
    tab,
    "Miss Pruitt",
    ("16 × 16 × 16 ÷ 2 5 × 5 × 40", "2,048 lb | 1,000 lb"),
    "fish 16 ft | ox 5 ft",
  )
  exaggerate(tab, "ox", 12)
  expect_challenge(tab, "Miss Pruitt", ("24 12", "24 ft | 12 ft"), "snow 24 ft | ox 12 ft")
  explain(tab, "cold snap")
  expect_challenge(tab, "Gus", ("24 × 10 16 × 5", "240 lb | 80 lb"), "snow 24 ft | barn 16 ft")
  exaggerate(tab, "barn", 56)
  expect_challenge(tab, "Gus", ("56 × 2 110", "112 ft | 110 ft"), "pine 110 ft | barn 56 ft")
  take_back(tab, "pine", 120)
}

fn tell_the_way_home(tab: BrowserTab) {
  say(tab, 19)
  expect_challenge(
    tab,
    "Miss Pruitt",
    ("19 × 40 × 24 ÷ 12 ÷ 3 480", "506 minutes | 480 minutes"),
    "road 19 mi",
  )
  explain(tab, "all downhill")
  expect_challenge(
    tab,
    "Mabel",
    ("19 × 12 × 10 × 2 ÷ 2 2 × 50", "2,280 flapjacks | 100 flapjacks"),
    "ox 12 ft | flapjack stack 2 ft",
  )
  expect tab.texts(css(".factor small")) == [
    "your road",
    "your ox",
    "a mile, per foot",
    "cold snap",
    "rich soil",
    "usual flapjack stack",
    "to the foot",
  ]
  exaggerate(tab, "flapjack stack", 60)
  expect_challenge(
    tab,
    "Mabel",
    ("60 × 2 26 × 4", "120 ft | 104 ft"),
    "frying pan 26 ft | flapjack stack 60 ft",
  )
  take_back(tab, "flapjack stack", 50)
}

fn tell_the_supper(tab: BrowserTab) {
  say(tab, 400)
  expect_challenge(
    tab,
    "Mabel",
    ("400 × 2 16 × 16 × 3", "800 helpings | 768 helpings"),
    "fish 16 ft | supper table 400 ft",
  )
  take_back(tab, "supper table", 151)
  expect_challenge(
    tab,
    "Miss Pruitt",
    ("151 150", "151 people | 150 people"),
    "supper table 151 ft",
  )
  take_back(tab, "supper table", 150)
}

test "every objection is raised in its turn, and the yarn has all that was said" {
  set_time_limit(120s)
  tab = open_tab("/")
  tab.set_frame_rate(4)
  tell_the_catch(tab)
  tell_the_storm(tab)
  tell_the_way_home(tab)
  tell_the_supper(tab)
  pick(tab, "Swear it’s all true")
  expect shown(tab, ".figure") == "16 ft | 24 ft | 19 mi | 150 ft | 1,121"
  expect shown(tab, ".prose del") == "110 ft | 60 ft | 400 ft | 151 ft"
  expect shown(tab, ".prose b")
    == "16 ft | 45 ft | 26 ft | 24 ft | 12 ft | 56 ft | 120 ft | 19 mi | 50 ft | 150 ft"
  expect tab.count(css(".prose i")) == 14
}

// The applause, and then who objects, with the two sides of their sum.
fn standing(tab: BrowserTab) -> (Text, Text) { (shown(tab, "#applause"), objection(tab)) }

test "the first tale in README.md goes as it's shown there" {
  set_time_limit(120s)
  tab = open_tab("/")
  say(tab, 13)
  expect standing(tab) == ("150", "Gus objects | 1,098 lb | 432 lb")
  explain(tab, "mostly air")
  expect standing(tab) == ("190", "Mabel objects | 13 ft | 3 ft")
  exaggerate(tab, "frying pan", 13)
  expect standing(tab) == ("210", "")
  say(tab, 8)
  expect standing(tab) == ("280", "Miss Pruitt objects | 8 ft | 5 ft")
  expect shown(tab, ".enough") == "Just enough: ox 8 ft, +9 applause"
  pick(tab, enough_button)
  expect standing(tab) == ("289", "")
  say(tab, 3)
  expect standing(tab) == ("329", "Mabel objects | 240 flapjacks | 100 flapjacks")
  expect shown(tab, ".enough") == "Just enough: flapjack stack 5 ft, +3 applause"
  pick(tab, enough_button)
  expect standing(tab) == ("332", "")
  say(tab, 40)
  expect standing(tab) == ("370", "")
  pick(tab, "Swear it’s all true")
  expect shown(tab, ".gazette h2, .standfirst b, .figures > :last-child .figure")
    == "13-Foot Pike Hauled 3 Miles to Supper | Promising Fibber | 370"
}

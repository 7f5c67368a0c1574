// These measure the drawings as a browser lays them out.
import json
import test_tabs { BrowserTab, css, open_tab, wait }
import ../helpers { explain, pull_to, say, shown }
import ../rules/club { Club }
import ../rules/helpers as moves
import ../rules/measures { Measure }

with test_tabs

// Opens the page at the end of a tale in which everything has been given a different size.
fn open_tall_tale() -> BrowserTab {
  var club = Club()
  sizes: List<(Measure, Int)> = [
    (:fish, 22), (:boat, 45), (:pine, 70), (:pan, 24), (:snow, 11), (:ox, 14), (:barn, 26),
    (:road, 3), (:stack, 31), (:board, 37),
  ]
  for (measure, size) in sizes { expect club.play(moves.state(measure, size)) }

  tab = open_tab("/")
  tab.resize(1400, 900)
  tab.store(:local, "it-was-this-big", json.encode(club))
  wait(2s)
  tab
}

// How many pixels the picture gives a foot, going by the 6 ft teller.
fn foot(tab: BrowserTab) -> F64 { tab.bounding_box(css(".measured.teller")).height / 6.0 }

fn is_about(feet: F64, expected: F64) -> Bool { feet.is_near(expected, expected * 0.025) }

test "every drawing is the size that was stated, at the teller's scale" {
  tab = open_tall_tale()
  for (name, length) in [("fish", 22.0), ("boat", 45.0), ("pan", 24.0), ("board", 37.0)] {
    expect is_about(tab.bounding_box(css(".measured.{name}")).width / foot(tab), length)
  }

  for (name, height) in [
    ("pine", 70.0), ("snow", 11.0), ("ox", 14.0), ("barn", 26.0), ("stack", 31.0),
  ] {
    expect is_about(tab.bounding_box(css(".measured.{name}")).height / foot(tab), height)
  }
}

test "the table has a guest to every foot" {
  tab = open_tall_tale()
  heads = ["g:has(> .board) > g > .guests", "g:has(> .board) > .guests"].sum(
    row => (tab.attribute(css(row), "d") else "").bytes.count(it => it == 'M')
  )
  expect heads == 37
}

test "the camera backs away until the whole fish shows, and the record shrinks with the teller" {
  tab = open_tab("/")
  pull_to(tab, 45)
  wait(2s)
  fish = tab.bounding_box(css(".measured.fish"))
  expect is_about(fish.width / foot(tab), 45.0)
    and fish.width < tab.bounding_box(css(".picture")).width
  expect is_about(tab.bounding_box(css(".record-fish")).width / foot(tab), 9.0)
  expect shown(tab, ".scale-bar") == "10 ft"
  expect is_about(tab.bounding_box(css(".scale-bar path")).width / foot(tab), 10.0)
}

test "the road is drawn at the scale of its bar" {
  tab = open_tall_tale()
  tab.click("Retract the road")
  pull_to(tab, 12)
  wait(2s)
  expect shown(tab, ".scale-bar") == "2 mi"
  bar = tab.bounding_box(css(".scale-bar path")).width
  expect is_about(tab.bounding_box(css(".gauge .ribbon")).width / bar, 6.0)
}

test "a curled fish is drawn about half its length across, as the cook reckons it" {
  tab = open_tab("/")
  say(tab, 8)
  explain(tab, "curled up")
  tab.click("Stretch the frying pan")
  wait(2s)
  expect 4.0 <= tab.bounding_box(css(".fish.curled")).width / foot(tab) <= 4.7
  expect shown(tab, ".gauge") == "fish 8 ft, uncurled | frying pan 3 ft"
}

// These measure the drawings as a browser lays them out.
import test_tabs { BrowserTab, css, open_tab, wait }
import ../helpers { enough_button, explain, open_club, open_sequel, pick, pull_to, say, shown }
import ../rules/helpers as made { less_modest, modest, state, whopper }

with test_tabs

// Opens the page at the end of a tale in which everything has been given a different size.
fn open_modest_tale() -> BrowserTab {
  tab = open_club([], modest)
  tab.resize(1400, 900)
  wait(2s)
  tab
}

// How many pixels the picture gives a foot, going by the 6 ft teller.
fn foot(tab: BrowserTab) -> F64 { tab.bounding_box(css(".measured.teller")).height / 6.0 }

fn is_about(feet: F64, expected: F64) -> Bool { feet.is_near(expected, expected * 0.025) }

test "every drawing is the size that was stated, at the teller's scale" {
  tab = open_modest_tale()
  for (name, length) in [("fish", 22.0), ("boat", 45.0), ("pan", 24.0), ("board", 37.0)] {
    expect is_about(tab.bounding_box(css(".measured.{name}")).width / foot(tab), length)
  }

  for (name, height) in [
    ("pine", 70.0), ("snow", 11.0), ("ox", 14.0), ("barn", 26.0), ("stack", 31.0),
  ] {
    expect is_about(tab.bounding_box(css(".measured.{name}")).height / foot(tab), height)
  }
}

test "inherited props are drawn to scale before the first move, with a tape on the boat" {
  tab = open_sequel([whopper], [])
  tab.resize(1400, 900)
  expect shown(tab, ".gauge") == "fish 3 ft | boat 200 ft"
  for (name, length) in [("boat", 200.0), ("pan", 50.0)] {
    expect is_about(tab.bounding_box(css(".measured.{name}")).width / foot(tab), length)
  }

  for (name, height) in [("pine", 200.0), ("ox", 46.0), ("barn", 100.0)] {
    expect is_about(tab.bounding_box(css(".measured.{name}")).height / foot(tab), height)
  }

  (boat, frame) = (ends(tab, ".measured.boat", false), ends(tab, ".picture", false))
  expect frame.0 < boat.0 and boat.1 < frame.1
}

// Where something begins and ends on the screen, from top to bottom or from left to right.
fn ends(tab: BrowserTab, selector: Str, is_upright: Bool) -> (F64, F64) {
  box = tab.bounding_box(css(selector))
  if is_upright { (box.y, box.y + box.height) } else { (box.x, box.x + box.width) }
}

test "each thing is to scale as it's measured, in the frame, and spanned by its tape" {
  set_time_limit(120s)
  tab = open_modest_tale()
  tab.set_reduced_motion(true)
  for (measure, size, is_upright) in [
    (Measure.fish, 23, false),
    (Measure.boat, 46, false),
    (Measure.pan, 25, false),
    (Measure.board, 38, false),
    (Measure.pine, 71, true),
    (Measure.snow, 12, true),
    (Measure.ox, 15, true),
    (Measure.barn, 27, true),
    (Measure.stack, 32, true),
  ] {
    pick(tab, "Retract the {measure.label}")
    pick(tab, "A little more")
    expect shown(tab, ".gauge") == "{measure.label} {size} ft"
    (from, to) = ends(tab, ".measured.{measure.name}", is_upright)
    (tape_from, tape_to) = ends(tab, ".gauge-body", is_upright)
    (frame_from, frame_to) = ends(tab, ".picture", is_upright)
    slack = (to - from) * 0.025
    expect is_about((to - from) / foot(tab), F64(size))
    expect tape_from.is_near(from, slack) and tape_to.is_near(to, slack)
    expect frame_from < from and to < frame_to
    bar = tab.bounding_box(css(".scale-bar path")).width / foot(tab)
    expect shown(tab, ".scale-bar") == "{bar.to_fixed(0)} ft"
  }
}

test "the front page draws the yarn, and the record that it replaced, to one scale" {
  tab = open_club([modest], less_modest)
  pick(tab, "Swear it’s all true")
  teller = tab.bounding_box(css("article:first-child .measured.teller")).height
  for (name, length) in [("fish", 23.0), ("record-fish", 22.0), ("boat", 50.0)] {
    drawn = tab.bounding_box(css("article:first-child .measured.{name}")).width
    expect is_about(drawn / teller * 6.0, length)
  }
}

test "a tale that's ready to be sworn to is shown at supper, with its fish and its table" {
  expect shown(open_club([], modest), ".gauge") == "fish 22 ft | supper table 37 ft"
}

test "the table has a guest to every foot" {
  tab = open_modest_tale()
  heads = ["g:has(> .board) > g > .guests", "g:has(> .board) > .guests"].sum(
    row => (tab.attribute(css(row), "d") else "").bytes.count(it => it == 'M')
  )
  expect heads == 37
}

test "the camera backs away until the whole fish shows, and the record shrinks with the teller" {
  tab = open_tab("/")
  pull_to(tab, 45)
  wait(2s)
  fish = tab.bounding_box(css(".measured.fish"))
  expect is_about(fish.width / foot(tab), 45.0)
    and fish.width < tab.bounding_box(css(".picture")).width
  expect is_about(tab.bounding_box(css(".record-fish")).width / foot(tab), 9.0)
  expect shown(tab, ".scale-bar") == "10 ft"
  expect is_about(tab.bounding_box(css(".scale-bar path")).width / foot(tab), 10.0)
}

test "the road is drawn at the scale of its bar" {
  tab = open_modest_tale()
  pick(tab, "Retract the road")
  pull_to(tab, 12)
  wait(2s)
  expect shown(tab, ".scale-bar") == "2 mi"
  bar = tab.bounding_box(css(".scale-bar path")).width
  expect is_about(tab.bounding_box(css(".gauge-body")).width / bar, 6.0)
}

test "a curled fish is drawn about half its length across, as the cook reckons it" {
  tab = open_tab("/")
  say(tab, 8)
  explain(tab, "curled up")
  pick(tab, "Stretch the frying pan")
  wait(2s)
  expect 4.0 <= tab.bounding_box(css(".fish.curled")).width / foot(tab) <= 4.7
  expect shown(tab, ".gauge") == "fish 8 ft, uncurled | frying pan 3 ft"
}

test "the ox's horn tips are drawn as far under the snow as the teacher's sum has them" {
  (has_snowshoes, ox, feet_under) =
    each((false, 8, 0.0), (false, 7, 1.0), (true, 8, 0.0), (true, 7, 1.0))
  told = [state(:fish, 3), state(:snow, if has_snowshoes { 24 } else { 8 })]
  tab = open_club([], if has_snowshoes { told + [:explain(:snowshoes)] } else { told })
  pick(tab, "Stretch the ox")
  pull_to(tab, ox)
  wait(2s)
  (tips, surface) =
    (tab.bounding_box(css(".measured.ox")).y, tab.bounding_box(css(".measured.snow")).y)
  expect ((tips - surface) / foot(tab)).is_near(feet_under, 0.05)
}

// Which of three explanations' drawings are in the picture.
fn touches(tab: BrowserTab) -> List<Text> {
  names: List<Text> = ["balloon-string", "snowshoes", "icicles"]
  names.filter(name => tab.count(css(".picture .{name}")) > 0)
}

test "an explanation is drawn while it's previewed, and stays once it's accepted" {
  tab = open_tab("/")
  say(tab, 13)
  pick(tab, "Explain: mostly air")
  expect touches(tab) == ["balloon-string"]
  pick(tab, "Never mind")
  expect touches(tab) == []
  explain(tab, "mostly air")
  pick(tab, enough_button)
  say(tab, 24)
  explain(tab, "snowshoes")
  expect touches(tab) == ["balloon-string", "snowshoes"]
  explain(tab, "cold snap")
  tab.reload()
  expect touches(tab) == ["balloon-string", "snowshoes", "icicles"]
}

test "a screen reader is told the sizes in the picture, which follow the tape" {
  tab = open_tab("/")
  say(tab, 20)
  expect tab.name_of(css(".picture"))
    == "Drawn to scale: the fish at 20 ft, the boat at 12 ft, and the teller at 6 ft"
  pick(tab, "Stretch the boat")
  pull_to(tab, 37)
  expect tab.name_of(css(".picture"))
    == "Drawn to scale: the fish at 20 ft, the boat at 37 ft, and the teller at 6 ft"
}

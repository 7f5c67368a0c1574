// These measure the tags as a browser lays them out.
import test_tabs { BrowserTab, css, wait }
import ../helpers { is_inside, open_club, open_sequel, pick, store_club, tape }
import ../rules/club { Club }
import ../rules/helpers as made { club_of, honest, modest, random_game, retract, state, whopper }
import ../rules/tale { Move }

with test_tabs

// The words of each tag in `part` of the page that's cut off, or that something else overlaps.
fn spoiled_tags(tab: BrowserTab, part: Str) -> List<Text> {
  frame = tab.bounding_box(css("{part} .picture"))
  tags = tab.bounding_boxes(css("{part} .gauge rect"))
  covers = tab.bounding_boxes(css("{part} :is(.gauge rect, .noise, .scale-bar, .zoomable-buttons)"))
  var spoiled = List<Text>()
  for i, words in tab.texts(css("{part} .gauge")) {
    tag = tags[i]

    // One of the covers is the tag itself.
    if not is_inside(tag, frame) or covers.count(it => it.overlaps(tag)) != 1 {
      spoiled.push(words)
    }
  }

  spoiled
}

fn spoiled_on_front_page(tab: BrowserTab) -> List<Text> {
  [1, 2, 3, 4].flat_map(plate => spoiled_tags(tab, "article:nth-child({plate})"))
}

test "the front page shows each size beside a tall pine and a tall stack" {
  set_time_limit(120s)
  (width, board) = (each(1366, 360), each(10, 140))
  tab = open_club(
    [],
    [
      state(:fish, 24), state(:boat, 90), state(:pine, 100), state(:pan, 25), state(:snow, 14),
      state(:ox, 14), state(:barn, 50), state(:road, 12), state(:stack, 100), state(:board, board),
    ],
  )
  tab.resize(width, 768)
  pick(tab, "Swear it’s all true")
  expect spoiled_on_front_page(tab) == []
}

test "every size can be read in every picture of a game, on a laptop and on a phone" {
  set_time_limit(120s)
  expect_readable_game(Club(), each(1366, 360), each(0..8))
}

test "every size can be read in every picture of a sequel, on a laptop and on a phone" {
  set_time_limit(120s)
  expect_readable_game(
    club_of([each(whopper, random_game(1))], [], kind: :sequel),
    each(1366, 360),
    2,
  )
}

fn expect_readable_game(take told: Club, width: Int, seed: Int) {
  tab = open_club([], [])
  tab.resize(width, 768)
  tab.set_reduced_motion(true)
  for move in random_game(seed, start: told.tale) {
    expect told.play(move)
    store_club(tab, told)
    wait(50ms)
    expect spoiled_tags(tab, ".stage") == []
  }

  pick(tab, "Swear it’s all true")
  expect spoiled_on_front_page(tab) == [] and shadow_faults(tab, "article:first-child") == []
}

// What's wrong with the record's shadow and its caption, in a picture of the lake.
fn shadow_faults(tab: BrowserTab, part: Str) -> List<Str> {
  frame = tab.bounding_box(css("{part} .picture"))
  shadow = tab.bounding_box(css("{part} .record-fish"))
  if not tab.is_visible(css("{part} .note.light")) { return ["it has no caption"] }
  caption = tab.bounding_box(css("{part} .note.light"))
  covers = tab.bounding_boxes(css("{part} :is(.gauge rect, .scale-bar)"))

  // The bank runs from the water's top right corner to the land's bottom left one.
  (water, land) = (tab.bounding_box(css("{part} .water")), tab.bounding_box(css("{part} .land")))
  shore = water.x + water.width
  bank = shore + (land.x - shore) * (shadow.y + shadow.height - water.y) / water.height

  var faults = List<Str>()
  if shadow.y <= water.y or shadow.x + shadow.width >= bank { faults.push("it's out of the water") }
  if covers.any(it => it.overlaps(shadow)) { faults.push("it's covered") }
  if covers.any(it => it.overlaps(caption)) { faults.push("its caption is covered") }
  if not is_inside(shadow, frame) or not is_inside(caption, frame) { faults.push("it's cut off") }
  faults
}

test "the boat's tag is clear of the record's shadow and its caption" {
  (width, height) = each((1366, 800), (390, 844))
  tab = open_club([], [state(:fish, 33)])
  tab.resize(width, height)
  pick(tab, "Stretch the boat")
  wait(2s)
  expect tab.is_visible("boat 12 ft") and tab.is_visible("the record, 9 ft")
  expect shadow_faults(tab, ".stage") == []
}

test "a 100 ft record is wholly in the water" {
  (width, height) = each((1366, 800), (390, 844))
  tab = open_club([whopper], [])
  tab.resize(width, height)
  expect tab.is_visible("the record, 100 ft") and shadow_faults(tab, ".stage") == []
}

test "last year's boat leaves the record's shadow and both tags in the clear" {
  set_time_limit(120s)
  tab = open_sequel([each(modest, whopper)], [])
  tab.resize(each(1366, 360), 768)
  expect shadow_faults(tab, ".stage") == [] and spoiled_tags(tab, ".stage") == []
}

// Each thing that can be measured at the lake, with the others small and large.
const lake_tapes: List<(List<Move>, Str)> = [
  ([state(:fish, 3)], "Retract the fish"),
  ([state(:fish, 10)], "Stretch the boat"),
  ([state(:fish, 100)], "Stretch the boat"),
  ([state(:fish, 10), state(:boat, 41)], "Stretch the pine"),
  ([state(:fish, 10), state(:boat, 250)], "Stretch the pine"),
  (
    [state(:fish, 10), state(:boat, 41), state(:pine, 250), retract(:fish, 3), retract(:boat, 12)],
    "Retract the pine",
  ),
]

test "any record's shadow is in the water and in the clear, at both ends of each tape at the lake" {
  set_time_limit(120s)
  (width, record) = (each(1366, 360), each(honest, modest, whopper))
  for (told, button) in lake_tapes {
    tab = open_club([record], told)
    tab.resize(width, 768)
    tab.set_reduced_motion(true)
    pick(tab, button)
    for end in ["home", "end"] {
      tab.press_in(tape, end)
      wait(50ms)
      expect shadow_faults(tab, ".stage") == [] and spoiled_tags(tab, ".stage") == []
    }

    tab.close()
  }
}

test "the front page has last year's shadow in the water and in the clear" {
  set_time_limit(120s)
  (width, record, yarn) = (each(1366, 360), each(honest, whopper), each(honest, modest, whopper))
  tab = open_club([record], yarn)
  tab.resize(width, 768)
  pick(tab, "Swear it’s all true")
  expect shadow_faults(tab, "article:first-child") == [] and spoiled_on_front_page(tab) == []
}

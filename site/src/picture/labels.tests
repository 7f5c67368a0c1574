// These measure the tags as a browser lays them out.
import json
import test_tabs { BoundingBox, BrowserTab, css, wait }
import ../helpers { open_club, slot_key }
import ../rules/club { Club }
import ../rules/helpers as made { random_game, state }

with test_tabs

fn overlaps(one: BoundingBox, other: BoundingBox) -> Bool {
  one.x < other.x + other.width
    and other.x < one.x + one.width
    and one.y < other.y + other.height
    and other.y < one.y + one.height
}

// The words of each tag in `part` of the page that's cut off, or that something else overlaps.
fn spoiled_tags(tab: BrowserTab, part: Str) -> List<Text> {
  frame = tab.bounding_box(css("{part} .picture"))
  tags = tab.bounding_boxes(css("{part} .gauge rect"))
  covers = tab.bounding_boxes(css("{part} :is(.gauge rect, .noise, .scale-bar, .zoomable-buttons)"))
  var spoiled = List<Text>()
  for i, words in tab.texts(css("{part} .gauge")) {
    tag = tags[i]
    is_framed = frame.x <= tag.x <= frame.x + frame.width - tag.width
      and frame.y <= tag.y <= frame.y + frame.height - tag.height

    // One of the covers is the tag itself.
    if not is_framed or covers.count(it => overlaps(it, tag)) != 1 { spoiled.push(words) }
  }

  spoiled
}

fn spoiled_on_front_page(tab: BrowserTab) -> List<Text> {
  [1, 2, 3, 4].flat_map(plate => spoiled_tags(tab, "article:nth-child({plate})"))
}

test "the front page shows each size beside a tall pine and a tall stack" {
  set_time_limit(120s)
  (width, board) = (each(1366, 360), each(10, 140))
  tab = open_club(
    [],
    [
      state(:fish, 24), state(:boat, 90), state(:pine, 100), state(:pan, 25), state(:snow, 14),
      state(:ox, 14), state(:barn, 50), state(:road, 12), state(:stack, 100), state(:board, board),
    ],
  )
  tab.resize(width, 768)
  tab.click("Swear it’s all true")
  expect spoiled_on_front_page(tab) == []
}

test "every size can be read in every picture of a game, on a laptop and on a phone" {
  set_time_limit(120s)
  (width, seed) = (each(1366, 360), each(0..8))
  tab = open_club([], [])
  tab.resize(width, 768)
  tab.set_reduced_motion(true)
  var told = Club()
  for move in random_game(seed) {
    expect told.play(move)
    tab.store(:local, slot_key, json.encode(told))
    wait(50ms)
    expect spoiled_tags(tab, ".stage") == []
  }

  tab.click("Swear it’s all true")
  expect spoiled_on_front_page(tab) == []
}

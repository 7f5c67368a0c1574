// What the page says when a change can't be saved.
import json
import test_tabs { BoundingBox, BrowserTab, css, open_tab, wait }
import ../helpers { is_inside, open_club, pick, saved_text, say, shown, slot_key, window_box }
import ../rules/helpers as made { club_after, small, state }
import ../rules/measures { Measurement }
import ./helpers as saving { line_up, session, unsaved_notice }

with test_tabs

// The notice is all in the window, and clear of the picture, the tape and every other button.
fn expect_notice_in_view(tab: BrowserTab, window: BoundingBox) {
  wait(1s)
  box = tab.bounding_box(unsaved_notice)
  expect is_inside(box, window)
  for other in tab.bounding_boxes(css(".stage, .tape, button:not([role=alert] *)")) {
    expect not box.overlaps(other)
  }

  expect not tab.overflows_horizontally(css("html"))
}

test "the unsaved notice keeps clear of Say it, comes back at each move, and goes with a save" {
  set_time_limit(120s)
  (width, height) = each((1366, 800), (1280, 720), (390, 664))
  tab = open_tab("/")
  tab.set_reduced_motion(true)
  tab.resize(width, height)
  window = window_box(width, height)
  tab.set_storage_full(true)
  expect not tab.is_visible(unsaved_notice)
  say(tab, 3)
  expect_notice_in_view(tab, window)
  say(tab, 2)
  expect shown(tab, ".measurement b") == "3 ft | 2 ft"
  expect_notice_in_view(tab, window)
  pick(tab, "Dismiss")
  expect not tab.is_visible(unsaved_notice)
  say(tab, 2)
  expect_notice_in_view(tab, window)
  say(tab, 10)
  pick(tab, "Dismiss")
  pick(tab, "Swear it’s all true")
  expect shown(tab, ".figures > :last-child .figure") == "38"
  expect_notice_in_view(tab, window)

  tab.set_storage_full(false)
  pick(tab, "On to the contest of 1909")
  expect_notice_in_view(tab, window)
  say(tab, 3)
  expect not tab.is_visible(unsaved_notice)
  tab.reload()
  pick(tab, "Record book")
  expect tab.texts(css("dialog tbody td"))[..8] == ["1908", "1", "3", "2", "2", "10", "0", "38"]
}

test "every kind of change brings the unsaved notice into view, dismissed or not, until a save" {
  set_time_limit(240s)
  (width, height) = each((1280, 720), (800, 600), (390, 664))
  is_dismissed = each(false, true)
  pan = Measurement { measure: :pan, size: 6 }
  changes = session[..9] + [:choose(:sequel), :choose(:fresh), session[9], :just_enough([pan])]
  tab = open_tab("/")
  tab.set_reduced_motion(true)
  tab.set_frame_rate(4)
  tab.resize(width, height)
  window = window_box(width, height)
  tab.set_storage_full(true)
  for change in changes {
    pick(tab, line_up(tab, change))
    expect_notice_in_view(tab, window)
    if is_dismissed { pick(tab, "Dismiss") }
    if change == :finish { pick(tab, "On to the contest of 1909") }
    wait(1m)
    expect tab.is_visible(unsaved_notice) == not is_dismissed
  }

  tab.set_storage_full(false)
  say(tab, 1)
  expect not tab.is_visible(unsaved_notice)
  expect saved_text(tab) == json.encode(club_after(changes + [:play(state(:snow, 1))]))
}

test "a tab whose save failed plays on alone once another tab saves, until it's reloaded" {
  first = open_tab("/")
  first.set_storage_full(true)
  say(first, 3)
  first.set_storage_full(false)
  second = open_tab("/")
  say(second, 4)
  wait(1s)
  seconds_save = saved_text(second)
  pick(first, "Dismiss")
  expect not first.is_visible(unsaved_notice)
  say(first, 2)
  expect shown(first, ".measurement :is(span, b)").lower_ascii() == "fish | 3 ft | snow | 2 ft"
  expect first.is_visible(unsaved_notice) and saved_text(first) == seconds_save
  first.reload()
  expect shown(first, ".measurement :is(span, b)").lower_ascii() == "fish | 4 ft"
  expect not first.is_visible(unsaved_notice)
}

test "pressing the choice that's already made tries a failed save again, and ends its notice" {
  tab = open_club([small], [])
  tab.set_storage_full(true)
  pick(tab, "The sequel")
  expect tab.is_visible(unsaved_notice)
  tab.set_storage_full(false)
  pick(tab, "The sequel")
  expect not tab.is_visible(unsaved_notice)
  tab.reload()
  expect shown(tab, ".choice [aria-pressed=true]") == "The sequel"
}

test "a tab that has made a change is told when a refused one finds no room for the save" {
  tab = open_tab("/")
  say(tab, 3)
  tab.store(:local, slot_key, none, is_heard: false)
  tab.set_storage_full(true)
  say(tab, 1)
  expect tab.is_visible("The tale has changed in another tab, so that wasn’t done.")
  expect tab.is_visible(unsaved_notice)
}

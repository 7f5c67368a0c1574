// The claims stop at `save`, so these read back what it really leaves in the browser.
import json
import test_tabs { BrowserTab, open_tab, wait }
import ./helpers {
  enough_button, exaggerate, expect_unsaved_notice_in_view, explain, pick, pull_to, saved_text, say,
  shown, slot_key, store_club, unsaved_notice, window_box,
}
import ./rules/applause { applause }
import ./rules/enough { just_enough }
import ./rules/helpers as made { club_after, club_of, honest, retract, state }
import ./rules/measures { boasts }

with test_tabs

// The moves of each saved yarn, and then those of the tale that's being told.
fn saved_moves(tab: BrowserTab) -> List<List<Move>> {
  found = json.try_decode<Club>(saved_text(tab)) else panic("what was saved can't be read")
  (found.yarns + [found.tale]).map(it => it.moves)
}

fn tell_honest_tale(tab: BrowserTab) {
  for size in [3, 1, 1, 2] { say(tab, size) }
}

test "what's saved is just what was said, sworn to and thrown away" {
  tab = open_tab("/")
  tell_honest_tale(tab)
  expect saved_moves(tab) == [honest]
  pick(tab, "Swear it’s all true")
  pick(tab, "On to the contest of 1909")
  expect saved_moves(tab) == [honest, []]
  say(tab, 20)
  explain(tab, "mostly air")
  exaggerate(tab, "boat", 15)
  pick(tab, "Retract the fish")
  say(tab, 17)
  told: List<Move> = [state(:fish, 20), :explain(:hollow), state(:boat, 15), retract(:fish, 17)]
  expect saved_moves(tab) == [honest, told]
  pick(tab, "Start over")
  tab.press("escape")
  expect saved_moves(tab) == [honest, told]
  pick(tab, "Start over")
  pick(tab, "Throw it away")
  expect saved_moves(tab) == [honest, []]
}

test "nothing that's said while storage is full is lost once there's room" {
  tab = open_tab("/")
  say(tab, 3)
  tab.set_storage_full(true)
  say(tab, 1)
  say(tab, 1)
  tab.set_storage_full(false)
  say(tab, 2)
  expect saved_moves(tab) == [honest]
}

test "two tabs that take turns tell one tale" {
  tabs = [open_tab("/"), open_tab("/")]
  for turn, size in [3, 1, 1, 2] {
    say(tabs[turn % 2], size)
    wait(1s)
  }

  expect saved_moves(tabs[0]) == [honest]
}

test "a tab that hasn't heard of a new challenge can't swear past it" {
  tab = open_tab("/")
  tell_honest_tale(tab)
  challenged_moves = honest + [retract(:fish, 50)]
  store_club(tab, club_of([], challenged_moves), is_heard: false)
  pick(tab, "Swear it’s all true")
  expect saved_moves(tab) == [challenged_moves] and shown(tab, ".speech h2") == "Gus objects"
}

test "a yes to starting over spares a tale that was begun while the question was open" {
  (first, second) = (open_tab("/"), open_tab("/"))
  tell_honest_tale(first)
  pick(first, "Start over")
  wait(1s)
  pick(second, "Swear it’s all true")
  pick(second, "On to the contest of 1909")
  say(second, 30)
  wait(1s)
  pick(first, "Throw it away")
  expect saved_moves(first) == [honest, [state(:fish, 30)]]
}

test "a tab that's a year behind can't swear to a tale that it never showed" {
  tab = open_tab("/")
  tell_honest_tale(tab)
  store_club(tab, club_of([honest], honest + [retract(:road, 2)]), is_heard: false)
  pick(tab, "Swear it’s all true")
  expect saved_moves(tab) == [honest, honest + [retract(:road, 2)]]

  // Now that it has shown that tale, it can swear to it, and prints the right year's yarn.
  pick(tab, "Swear it’s all true")
  expect saved_moves(tab) == [honest, honest + [retract(:road, 2)], []]
  expect shown(tab, ".gazette h2") == "3-Foot Pike Hauled 2 Miles to Supper"
}

// Two years with every kind of change. Some points differ only in their year or in one number.
const session: List<Change> = [
  :play(state(:fish, 5)), :start_over, :play(state(:fish, 6)), :play(:explain(:curled)),
  :play(state(:snow, 1)), :play(state(:road, 1)), :play(state(:board, 2)),
  :play(retract(:road, 2)), :finish, :play(state(:fish, 6)), :play(state(:pan, 6)),
]

// Goes as far as the last press of a change, and gives the button that's left to press.
fn line_up(tab: BrowserTab, change: Change) -> Text {
  match change {
    :start_over => {
      pick(tab, "Start over")
      return "Throw it away"
    }
    :choose(:fresh) => return "A fresh tale"
    :choose(:sequel) => return "The sequel"
    :settle(_) => return enough_button
    :finish => return "Swear it’s all true"
    :play(:explain(explanation)) => { pick(tab, "Explain: {explanation.label}") }
    :play(:retract(given)) => {
      pick(tab, "Retract the {given.measure.label}")
      pull_to(tab, given.size)
    }
    :play(:state(given)) => {
      if not boasts.has(given.measure) { pick(tab, "Stretch the {given.measure.label}") }
      pull_to(tab, given.size)
    }
  }

  "Say it"
}

test "a change is made just when the saved club is the one that the tab was showing" {
  set_time_limit(120s)
  expect_made_if_seen(session, each(0..session.size), each(0..=session.size))
}

test "so is a choice, and no fish is said in a kind of tale that the tab wasn't showing" {
  set_time_limit(120s)
  choosing: List<Change> = [
    :choose(:sequel), :choose(:fresh), :play(state(:fish, 4)), :start_over, :choose(:sequel),
    :play(state(:fish, 4)),
  ]
  expect_made_if_seen(session[..9] + choosing, each(9, 10, 11, 14), each(9, 10, 12, 15))
}

// A 22 ft fish calls for the same three sizes each time that it's told.
test "so is a press of Just enough, even where the same sizes would do for the newer tale" {
  set_time_limit(120s)
  fish = Tale { moves: [state(:fish, 22)] }
  press = Change.settle(just_enough(fish))
  pressing: List<Change> = [
    :play(state(:fish, 22)),
    press,
    :start_over,
    :play(state(:fish, 23)),
    :play(retract(:fish, 22)),
    press,
  ]
  expect_made_if_seen(pressing, each(1, 5), each(0..=pressing.size))
}

test "a press of Just enough is saved whole or not at all" {
  tab = open_tab("/")
  say(tab, 22)
  is_full = each(false, true)
  tab.set_storage_full(is_full)
  pressed = [state(:fish, 22), state(:boat, 43), state(:pine, 43), state(:pan, 22)]
  always(() => saved_moves(tab)[0].size is 1 | 4, () => tab.click(enough_button))
  expect shown(tab, "#applause") == "357"
  expect saved_moves(tab) == [if is_full { pressed[..1] } else { pressed[..] }]
  tab.set_storage_full(false)
  say(tab, 1)
  expect saved_moves(tab) == [pressed + [state(:snow, 1)]]
}

test "every kind of change brings the notice into view until one is saved, dismissed or not" {
  set_time_limit(240s)
  (width, height) = each((1280, 720), (800, 600), (390, 664))
  is_dismissed = each(false, true)
  pan = Measurement { measure: :pan, size: 6 }
  changes = session[..9] + [:choose(:sequel), :choose(:fresh), session[9], :settle([pan])]
  tab = open_tab("/")
  tab.set_reduced_motion(true)
  tab.set_frame_rate(4)
  tab.resize(width, height)
  window = window_box(width, height)
  tab.set_storage_full(true)
  for change in changes {
    pick(tab, line_up(tab, change))
    expect_unsaved_notice_in_view(tab, window)
    if is_dismissed { pick(tab, "Dismiss") }
    if change == :finish { pick(tab, "On to the contest of 1909") }
    wait(1m)
    expect tab.is_visible(unsaved_notice) == not is_dismissed
  }

  tab.set_storage_full(false)
  say(tab, 1)
  expect not tab.is_visible(unsaved_notice)
  expect saved_text(tab) == json.encode(club_after(changes + [:play(state(:snow, 1))]))
}

// A tab that shows the club after `shown_at` changes makes the next, when `saved_at` have been
// saved.
fn expect_made_if_seen(changes: [Change], shown_at: Int, saved_at: Int) {
  (seen, newest) = (club_after(changes[..shown_at]), club_after(changes[..saved_at]))
  tab = open_tab("/")
  tab.set_frame_rate(4)
  store_club(tab, seen)
  button = line_up(tab, changes[shown_at])
  store_club(tab, newest, is_heard: false)
  pick(tab, button)

  expected = if seen == newest { club_after(changes[..shown_at + 1]) } else { newest }
  expect saved_text(tab) == json.encode(expected)

  // A tab that was out of date says so, and catches up.
  is_told = tab.is_visible("The tale has changed in another tab, so that wasn’t done.")
  expect is_told == (seen != newest)
  if seen != newest {
    expect shown(tab, ".banner p").ends_with("{newest.year()}")
    expect shown(tab, "#applause") == "{applause(newest.tale)}"
  }
}

test "whatever a tab was doing, it shows what a new tab would once its save is replaced" {
  set_time_limit(120s)
  at = each(1..session.size)
  replacement: Text? = each(none, json.encode(club_of([], [state(:fish, 30)])))
  tab = open_tab("/")
  tab.set_frame_rate(4)
  store_club(tab, club_after(session[..at]))
  button = line_up(tab, session[at])
  if session[at] == :finish { pick(tab, button) }
  tab.store(:local, slot_key, replacement)
  wait(3s)
  expect shown(tab, ".banner, main") == shown(open_tab("/"), ".banner, main")
}

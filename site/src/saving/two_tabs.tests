// Several tabs share one save, and one that's out of date can change nothing.
import json
import test_tabs { open_tab, wait }
import ../helpers { pick, pull_to, saved_text, say, shown, slot_key, store_club }
import ../rules/applause { applause }
import ../rules/club { Change }
import ../rules/enough { just_enough }
import ../rules/helpers as made { club_after, club_of, honest, retract, state }
import ../rules/tale { Tale }
import ./helpers as saving { line_up, saved_moves, session, tell_honest_tale }

with test_tabs

test "two tabs that take turns tell one tale" {
  tabs = [open_tab("/"), open_tab("/")]
  for turn, size in [3, 1, 1, 2] {
    say(tabs[turn % 2], size)
    wait(1s)
  }

  expect saved_moves(tabs[0]) == [honest]
}

test "a number that was pulled for the fish isn't used for the snow, when another tab moves on" {
  (first, second) = (open_tab("/"), open_tab("/"))
  pull_to(first, 50)
  say(second, 3)
  wait(1s)
  expect shown(first, ".gauge") == "snow 1 ft" and first.is_disabled("Say it")
}

test "a yarn that one tab swears to is over in the other too" {
  (first, second) = (open_tab("/"), open_tab("/"))
  tell_honest_tale(first)
  wait(1s)
  expect second.is_visible("Swear it’s all true")
  pick(first, "Swear it’s all true")
  wait(1s)
  expect second.is_visible("The Lake Perhaps Liars’ Contest of 1909")
  expect not second.is_visible("Swear it’s all true")
}

test "a tab that hasn't heard of another's boast can't restate it" {
  (first, second) = (open_tab("/"), open_tab("/"))
  say(first, 20)
  with_fish = saved_text(first)
  first.store(:local, slot_key, none)
  wait(1s)
  pull_to(second, 50)
  second.store(:local, slot_key, with_fish, is_heard: false)
  second.click("Say it")
  expect saved_text(second) == with_fish
  expect shown(second, ".measurement b") == "20 ft" and shown(second, ".speech h2") == "Gus objects"
}

test "a tab that hasn't heard of a new challenge can't swear past it" {
  tab = open_tab("/")
  tell_honest_tale(tab)
  challenged_moves = honest + [retract(:fish, 50)]
  store_club(tab, club_of([], challenged_moves), is_heard: false)
  pick(tab, "Swear it’s all true")
  expect saved_moves(tab) == [challenged_moves] and shown(tab, ".speech h2") == "Gus objects"
}

test "a yes to starting over spares a tale that was begun while the question was open" {
  (first, second) = (open_tab("/"), open_tab("/"))
  tell_honest_tale(first)
  pick(first, "Start over")
  wait(1s)
  pick(second, "Swear it’s all true")
  pick(second, "On to the contest of 1909")
  say(second, 30)
  wait(1s)
  pick(first, "Throw it away")
  expect saved_moves(first) == [honest, [state(:fish, 30)]]
}

test "a tab that's a year behind can't swear to a tale that it never showed" {
  tab = open_tab("/")
  tell_honest_tale(tab)
  store_club(tab, club_of([honest], honest + [retract(:road, 2)]), is_heard: false)
  pick(tab, "Swear it’s all true")
  expect saved_moves(tab) == [honest, honest + [retract(:road, 2)]]

  // Now that it has shown that tale, it can swear to it, and prints the right year's yarn.
  pick(tab, "Swear it’s all true")
  expect saved_moves(tab) == [honest, honest + [retract(:road, 2)], []]
  expect shown(tab, ".gazette h2") == "3-Foot Pike Hauled 2 Miles to Supper"
}

// A tab that shows the club after `shown_at` changes makes the next, when `saved_at` have been
// saved.
fn expect_made_if_seen(changes: [Change], shown_at: Int, saved_at: Int) {
  (seen, newest) = (club_after(changes[..shown_at]), club_after(changes[..saved_at]))
  tab = open_tab("/")
  tab.set_frame_rate(4)
  store_club(tab, seen)
  button = line_up(tab, changes[shown_at])
  store_club(tab, newest, is_heard: false)
  pick(tab, button)

  expected = if seen == newest { club_after(changes[..shown_at + 1]) } else { newest }
  expect saved_text(tab) == json.encode(expected)

  // A tab that was out of date says so, and catches up.
  is_told = tab.is_visible("The tale has changed in another tab, so that wasn’t done.")
  expect is_told == (seen != newest)
  if seen != newest {
    expect shown(tab, ".banner p").ends_with("{newest.year()}")
    expect shown(tab, "#applause") == "{applause(newest.tale)}"
  }
}

test "a change is made just when the saved club is the one that the tab was showing" {
  set_time_limit(120s)
  expect_made_if_seen(session, each(0..session.size), each(0..=session.size))
}

test "a kind of tale is chosen, and its fish said, just when the tab was showing the saved club" {
  set_time_limit(120s)
  choosing: List<Change> = [
    :choose(:sequel), :choose(:fresh), :play(state(:fish, 4)), :start_over, :choose(:sequel),
    :play(state(:fish, 4)),
  ]
  expect_made_if_seen(session[..9] + choosing, each(9, 10, 11, 14), each(9, 10, 12, 15))
}

// A 22 ft fish calls for the same three sizes each time that it's told.
test "an out-of-date tab's Just enough is refused, even if its sizes would do for the newer tale" {
  set_time_limit(120s)
  fish = Tale { moves: [state(:fish, 22)] }
  press = Change.just_enough(just_enough(fish))
  pressing: List<Change> = [
    :play(state(:fish, 22)),
    press,
    :start_over,
    :play(state(:fish, 23)),
    :play(retract(:fish, 22)),
    press,
  ]
  expect_made_if_seen(pressing, each(1, 5), each(0..=pressing.size))
}

test "whatever a tab was doing, it shows what a new tab would once its save is replaced" {
  set_time_limit(120s)
  at = each(1..session.size)
  replacement: Text? = each(none, json.encode(club_of([], [state(:fish, 30)])))
  tab = open_tab("/")
  tab.set_frame_rate(4)
  store_club(tab, club_after(session[..at]))
  button = line_up(tab, session[at])
  if session[at] == :finish { pick(tab, button) }
  tab.store(:local, slot_key, replacement)
  wait(3s)
  expect shown(tab, ".banner, main") == shown(open_tab("/"), ".banner, main")
}

// What becomes of the tales that a tab held through a bad save, when another tab saves first.
import test_tabs { css, open_tab, wait }
import ../helpers { open_club, pick, saved_text, say, shown, slot_key, start_over, store_club }
import ../rules/helpers as made { club_of, small, state, trilogy }
import ./helpers as saving { afresh, is_kept, not_saved, notices, still_holding }

with test_tabs

const copy_kept = "Another tab started afresh. Your earlier tales are kept in this browser."

const no_room_for_copy =
  "Another tab started afresh, and there was no room in this browser to keep your earlier tales."

test "a tab keeps the tales that it held when another starts afresh, and says so until it moves" {
  first = open_club([small], [])
  first.store(:local, slot_key, "torn")
  second = open_tab("/")
  expect notices(first) == still_holding and notices(second) == afresh
  say(second, 3)
  wait(1s)
  expect shown(first, ".banner p").ends_with("1908") and shown(first, ".measurement b") == "3 ft"
  expect notices(first) == copy_kept and notices(second) == "" and is_kept(first, "torn")
  say(second, 1)
  wait(1m)
  expect notices(first) == copy_kept
  if each(false, true) { pick(first, "Dismiss") } else { say(first, 1) }
  expect notices(first) == ""

  first.store(:local, slot_key, first.stored(:local, "{slot_key}.earlier"))
  first.reload()
  expect shown(first, ".banner p").ends_with("1909") and shown(first, "#to-beat") == "212"
}

test "a tab with an unsaved change is told of a fresh start too, and dismisses each on its own" {
  first = open_tab("/")
  say(first, 3)
  first.store(:local, slot_key, "torn")
  first.set_storage_full(true)
  say(first, 2)
  expect notices(first) == not_saved
  first.set_storage_full(false)
  say(open_tab("/"), 4)
  wait(1s)
  expect notices(first) == "{copy_kept} | {not_saved}"
  pick(first, css("#notice-earlier_tales button"))
  expect notices(first) == not_saved
}

test "no earlier tales are put aside if the tab that held them moves first" {
  first = open_club([small], [])
  first.store(:local, slot_key, "torn")
  second = open_tab("/")
  say(first, 3)
  wait(1s)
  say(second, 1)
  wait(1s)
  expect notices(first) == "" and notices(second) == ""
  expect shown(first, "#to-beat, .measurement b") == "212 | 3 ft | 1 ft"
  expect first.stored_keys(:local) == [slot_key, "{slot_key}.unread"]
}

test "a tab says so if there's no room to keep its earlier tales" {
  tab = open_club([], [state(:fish, 3)])
  fresh_start = saved_text(tab).replace("3", "4")
  tab.store(:local, slot_key, "torn")
  tab.set_storage_full(true)
  tab.store(:local, slot_key, fresh_start)
  expect notices(tab) == no_room_for_copy and tab.stored_keys(:local) == [slot_key]
}

// What a tab does between its notice of a bad save and another tab's fresh start.
type Meanwhile = nothing | dismisses | moves_unsaved | sleeps | has_a_twin

test "whatever a tab held or did, one copy of it outlasts a fresh start, and replaces nothing" {
  set_time_limit(120s)
  var earlier =
    each(club_of([small], [], kind: :sequel), club_of(trilogy, [], kind: :sequel), Club())
  if earlier.yarns.is_empty() or each(false, true) { expect earlier.play(state(:fish, 3)) }
  meanwhile = each(Meanwhile.all)
  newer = club_of([], [state(:fish, 4)])

  tab = open_tab("/")
  tab.set_frame_rate(4)
  tab.store(:local, "{slot_key}.earlier", "from another time")
  store_club(tab, earlier)
  twin = if meanwhile == :has_a_twin { open_tab("/") } else { tab }
  tab.store(:local, slot_key, "torn")
  expect notices(tab) == still_holding
  if meanwhile == :dismisses { pick(tab, "Dismiss") }
  if meanwhile == :moves_unsaved {
    tab.set_storage_full(true)
    say(tab, 3)
    expect earlier.play(state(earlier.tale.next_boast() else panic("there are more"), 3))
    tab.set_storage_full(false)
  }

  store_club(tab, newer, is_heard: meanwhile != :sleeps)
  if meanwhile == :sleeps { say(tab, 3) }
  wait(1s)
  told = if meanwhile == :moves_unsaved { "{copy_kept} | {not_saved}" } else { "{copy_kept}" }
  expect notices(tab) == told and notices(twin) == told
  expect tab.stored_keys(:local).map(key => tab.stored(:local, key) else "")
    == [json.encode(newer), "from another time", json.encode(earlier)]
}

test "a tab that carries on with the same tales hasn't started afresh, whatever it does" {
  set_time_limit(120s)
  (told, button) = each(
    (small[..0], "The sequel"),
    (small[..1], "Just enough: frying pan 8 ft, +10 applause"),
    (small[..1], "Start over"),
    (small[..], "Swear it’s all true"),
  )
  (first, second) = (open_club([small], told), open_tab("/"))
  first.store(:local, slot_key, "torn")
  expect notices(first) == still_holding
  if button == "Start over" { start_over(second) } else { pick(second, button) }
  wait(1s)
  expect notices(first) == "" and notices(second) == ""
  expect first.stored_keys(:local) == [slot_key, "{slot_key}.unread"]
}

test "no copy is kept of a first tale that the teller throws away, or clears from the browser" {
  tab = open_club([], small[..1])
  tab.store(:local, slot_key, "torn")
  if each(false, true) { start_over(tab) } else { tab.store(:local, slot_key, none) }
  wait(1s)
  expect notices(tab) == "" and tab.stored(:local, "{slot_key}.earlier") is none
}

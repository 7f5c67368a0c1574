// What the page does with a save that it can't read.
import json
import test_tabs { BrowserTab, css, open_tab, wait }
import ./helpers {
  is_inside, not_saved, open_club, open_sequel, pick, pull_to, saved_text, say, shown, slot_key,
  start_over, store_club, tell_small_tale, window_box,
}
import ./rules/club { Club }
import ./rules/helpers as made { club_of, honest, modest, small, state, trilogy }

with test_tabs

const afresh = "Your saved tales couldn’t be read, so the contest starts afresh. The old save is kept in this browser."

const still_holding = "Your saved tales couldn’t be read. This page still has what it last read, and your next move saves that. If you leave first, the contest starts afresh. The old save is kept in this browser."

fn notices(tab: BrowserTab) -> Text { shown(tab, "[role=alert] p") }

test "a damaged size gets a notice, which stays until a move keeps the old text aside" {
  tab = open_tab("/")
  tell_small_tale(tab)
  damaged = saved_text(tab).replace("45", "999")
  tab.store(:local, slot_key, damaged)
  tab.reload()
  expect shown(tab, ".banner p").ends_with("1908") and notices(tab) == afresh
  wait(1m)
  expect notices(tab) == afresh
  expect saved_text(tab) == damaged and tab.stored_keys(:local) == [slot_key]
  say(tab, 3)
  expect notices(tab) == "" and tab.stored(:local, "{slot_key}.unread") == damaged
  tab.reload()
  expect notices(tab) == "" and shown(tab, ".measurement b") == "3 ft"
}

test "a save that's cut off gets the notice, and a first visit or a cleared save doesn't" {
  tab = open_tab("/")
  expect notices(tab) == ""
  tell_small_tale(tab)
  whole = saved_text(tab)
  tab.store(:local, slot_key, whole.first_bytes(whole.size / 2))
  tab.reload()
  expect notices(tab) == afresh
  tab.store(:local, slot_key, none)
  expect notices(tab) == ""
  tab.reload()
  expect notices(tab) == ""
}

fn is_kept(tab: BrowserTab, text: Str) -> Bool {
  tab.stored_keys(:local).any(key => tab.stored(:local, key) == text)
}

test "wherever a save is spoiled or cut off, the player is told and nothing is written" {
  set_time_limit(120s)
  tab = open_club([honest], modest[..1])
  tab.set_frame_rate(4)
  whole = saved_text(tab)
  is_cut = each(false, true)
  tab.store(:local, slot_key, none)
  for at in 0..whole.size {
    damaged = if is_cut { "{whole[..at]}" } else { "{whole[..at]}#{whole[at + 1..]}" }
    tab.store(:local, slot_key, damaged)
    expect (damaged, notices(tab)) == (damaged, afresh)
    expect saved_text(tab) == damaged and tab.stored_keys(:local) == [slot_key]
  }
}

test "a save that has every tale opens with no notice, even if it was edited by hand" {
  tab = open_club([modest], [])
  edited = saved_text(tab).replace("22", " 99 ").replace(`"yarns"`, `"note": "mine", "yarns"`)
  tab.store(:local, slot_key, edited)
  tab.reload()
  expect notices(tab) == "" and shown(tab, ".record") == "record 99"
}

type Discovery = on_opening | heard | unheard

test "however the page finds a bad save, it says so before replacing it, and keeps the text" {
  set_time_limit(120s)
  (discovery, has_yarn) = (each(Discovery.all), each(false, true))
  tab = open_club(if has_yarn { [modest] } else { [] }, [])
  if not has_yarn { tab.store(:local, slot_key, none) }
  tab.store(:local, slot_key, "torn", is_heard: discovery == :heard)
  if discovery == :on_opening { tab.reload() }

  // A tab that missed the damage only finds it when it comes to save.
  if discovery == :unheard { say(tab, 3) }

  has_tales = has_yarn and discovery != :on_opening
  expect notices(tab) == if has_tales { still_holding } else { afresh }
  expect saved_text(tab) == "torn" and tab.count(css(".toast")) == 0
  say(tab, 3)
  expect notices(tab) == "" and is_kept(tab, "torn")
  tab.reload()
  expect notices(tab) == "" and shown(tab, ".measurement b") == "3 ft"
  expect shown(tab, ".banner p").ends_with(if has_tales { "1909" } else { "1908" })
}

test "only dismissing or moving ends the notice, and each bad save gets its own" {
  tab = open_tab("/")
  tab.store(:local, slot_key, "torn")
  pull_to(tab, 5)
  expect notices(tab) == afresh
  pick(tab, "Dismiss")
  expect notices(tab) == "" and saved_text(tab) == "torn"
  say(tab, 3)
  tab.store(:local, slot_key, "burnt")
  expect notices(tab) == still_holding
  say(tab, 1)
  expect notices(tab) == "" and is_kept(tab, "torn") and is_kept(tab, "burnt")
}

test "an open page keeps its run of sequels, and choosing saves it as a move would" {
  tab = open_sequel(trilogy, [])
  whole = saved_text(tab)
  pick(tab, "A fresh tale")
  tab.store(:local, slot_key, "torn")
  expect notices(tab) == still_holding
  pick(tab, "The sequel")
  expect notices(tab) == "" and is_kept(tab, "torn") and saved_text(tab) == whole
}

test "a bad save isn't replaced while there's no room to keep it" {
  tab = open_tab("/")
  tab.store(:local, slot_key, "torn")
  tab.set_storage_full(true)
  expect notices(tab) == afresh
  say(tab, 3)
  expect notices(tab) == not_saved and saved_text(tab) == "torn"
  tab.set_storage_full(false)
  say(tab, 1)
  expect notices(tab) == "" and is_kept(tab, "torn")
  expect shown(tab, ".measurement b") == "3 ft | 1 ft"
}

test "every open tab is told, even on a front page, until one of them saves the tales again" {
  (first, second) = (open_tab("/"), open_tab("/"))
  tell_small_tale(first)
  first.store(:local, slot_key, "torn")
  wait(1s)
  expect first.is_visible(css(".gazette")) and notices(first) == still_holding
  expect notices(second) == still_holding
  say(second, 3)
  wait(1s)
  expect notices(first) == "" and first.is_visible(css(".gazette")) and is_kept(first, "torn")
}

test "the notice comes into view on a phone that's scrolled down" {
  tab = open_club([], modest)
  tab.resize(360, 740)
  pick(tab, "Retract the flapjack stack")
  tab.scroll_by(css(".lectern"), 0.0, 2000.0)
  tab.store(:local, slot_key, "torn")
  wait(1s)
  expect is_inside(tab.bounding_box(css(".notice")), window_box(360, 740))
  expect not tab.overflows_horizontally(css("html"))
}

const copy_kept = "Another tab started afresh. Your earlier tales are kept in this browser."

const no_room_for_copy =
  "Another tab started afresh, and there was no room in this browser to keep your earlier tales."

test "a tab keeps the tales that it held when another starts afresh, and says so until it moves" {
  first = open_club([small], [])
  first.store(:local, slot_key, "torn")
  second = open_tab("/")
  expect notices(first) == still_holding and notices(second) == afresh
  say(second, 3)
  wait(1s)
  expect shown(first, ".banner p").ends_with("1908") and shown(first, ".measurement b") == "3 ft"
  expect notices(first) == copy_kept and notices(second) == "" and is_kept(first, "torn")
  say(second, 1)
  wait(1m)
  expect notices(first) == copy_kept
  if each(false, true) { pick(first, "Dismiss") } else { say(first, 1) }
  expect notices(first) == ""

  first.store(:local, slot_key, first.stored(:local, "{slot_key}.earlier"))
  first.reload()
  expect shown(first, ".banner p").ends_with("1909") and shown(first, "#to-beat") == "212"
}

test "a tab with an unsaved change is told of a fresh start too, and dismisses each on its own" {
  first = open_tab("/")
  say(first, 3)
  first.store(:local, slot_key, "torn")
  first.set_storage_full(true)
  say(first, 2)
  expect notices(first) == not_saved
  first.set_storage_full(false)
  say(open_tab("/"), 4)
  wait(1s)
  expect notices(first) == "{copy_kept} | {not_saved}"
  pick(first, css("#notice-earlier_tales button"))
  expect notices(first) == not_saved
}

test "there's no such notice if the tab that held the tales moves first" {
  first = open_club([small], [])
  first.store(:local, slot_key, "torn")
  second = open_tab("/")
  say(first, 3)
  wait(1s)
  say(second, 1)
  wait(1s)
  expect notices(first) == "" and notices(second) == ""
  expect shown(first, "#to-beat, .measurement b") == "212 | 3 ft | 1 ft"
  expect first.stored_keys(:local) == [slot_key, "{slot_key}.unread"]
}

test "if there's no room to keep them, it says that instead" {
  tab = open_club([], [state(:fish, 3)])
  fresh_start = saved_text(tab).replace("3", "4")
  tab.store(:local, slot_key, "torn")
  tab.set_storage_full(true)
  tab.store(:local, slot_key, fresh_start)
  expect notices(tab) == no_room_for_copy and tab.stored_keys(:local) == [slot_key]
}

// What a tab does between its notice of a bad save and another tab's fresh start.
type Meanwhile = nothing | dismisses | moves_unsaved | sleeps | has_a_twin

test "whatever a tab held or did, one copy of it outlasts a fresh start, and replaces nothing" {
  set_time_limit(120s)
  var held = each(club_of([small], [], kind: :sequel), club_of(trilogy, [], kind: :sequel), Club())
  if held.yarns.is_empty() or each(false, true) { expect held.play(state(:fish, 3)) }
  meanwhile = each(Meanwhile.all)
  newer = club_of([], [state(:fish, 4)])

  tab = open_tab("/")
  tab.set_frame_rate(4)
  tab.store(:local, "{slot_key}.earlier", "from another time")
  store_club(tab, held)
  twin = if meanwhile == :has_a_twin { open_tab("/") } else { tab }
  tab.store(:local, slot_key, "torn")
  expect notices(tab) == still_holding
  if meanwhile == :dismisses { pick(tab, "Dismiss") }
  if meanwhile == :moves_unsaved {
    tab.set_storage_full(true)
    say(tab, 3)
    expect held.play(state(held.tale.next_boast() else panic("there are more"), 3))
    tab.set_storage_full(false)
  }

  store_club(tab, newer, is_heard: meanwhile != :sleeps)
  if meanwhile == :sleeps { say(tab, 3) }
  wait(1s)
  told = if meanwhile == :moves_unsaved { "{copy_kept} | {not_saved}" } else { "{copy_kept}" }
  expect notices(tab) == told and notices(twin) == told
  expect tab.stored_keys(:local).map(key => tab.stored(:local, key) else "")
    == [json.encode(newer), "from another time", json.encode(held)]
}

test "a tab that carries on with the same tales hasn't started afresh, whatever it does" {
  set_time_limit(120s)
  (told, button) = each(
    (small[..0], "The sequel"),
    (small[..1], "Just enough: frying pan 8 ft, +10 applause"),
    (small[..1], "Start over"),
    (small[..], "Swear it’s all true"),
  )
  (first, second) = (open_club([small], told), open_tab("/"))
  first.store(:local, slot_key, "torn")
  expect notices(first) == still_holding
  if button == "Start over" { start_over(second) } else { pick(second, button) }
  wait(1s)
  expect notices(first) == "" and notices(second) == ""
  expect first.stored_keys(:local) == [slot_key, "{slot_key}.unread"]
}

test "nor has one that throws its own first tale away, and a cleared browser stays cleared" {
  tab = open_club([], small[..1])
  tab.store(:local, slot_key, "torn")
  if each(false, true) { start_over(tab) } else { tab.store(:local, slot_key, none) }
  wait(1s)
  expect notices(tab) == "" and tab.stored(:local, "{slot_key}.earlier") is none
}

// What the page does with a save that it can't read.
import test_tabs { css, open_tab, wait }
import ../helpers {
  is_inside, open_club, open_sequel, pick, pull_to, saved_text, say, shown, slot_key,
  tell_small_tale, window_box,
}
import ../rules/helpers as made { honest, modest, trilogy }
import ./helpers as saving { afresh, is_kept, not_saved, notices, still_holding }

with test_tabs

test "a damaged size gets a notice, which stays until a move keeps the old text aside" {
  tab = open_tab("/")
  tell_small_tale(tab)
  damaged = saved_text(tab).replace("45", "999")
  tab.store(:local, slot_key, damaged)
  tab.reload()
  expect shown(tab, ".banner p").ends_with("1908") and notices(tab) == afresh
  wait(1m)
  expect notices(tab) == afresh
  expect saved_text(tab) == damaged and tab.stored_keys(:local) == [slot_key]
  say(tab, 3)
  expect notices(tab) == "" and tab.stored(:local, "{slot_key}.unread") == damaged
  tab.reload()
  expect notices(tab) == "" and shown(tab, ".measurement b") == "3 ft"
}

test "a saved size that no tape could show is refused, and the contest starts afresh" {
  tab = open_tab("/")
  say(tab, 20)
  tab.store(:local, slot_key, saved_text(tab).replace("20", "2000"))
  tab.reload()
  expect shown(tab, ".gauge") == "fish 3 ft" and shown(tab, "#applause") == "0"
}

test "a save that's cut off gets the notice, and a first visit or a cleared save doesn't" {
  tab = open_tab("/")
  expect notices(tab) == ""
  tell_small_tale(tab)
  whole = saved_text(tab)
  tab.store(:local, slot_key, whole.first_bytes(whole.size / 2))
  tab.reload()
  expect notices(tab) == afresh
  tab.store(:local, slot_key, none)
  expect notices(tab) == ""
  tab.reload()
  expect notices(tab) == ""
}

test "wherever a save is spoiled or cut off, the player is told and nothing is written" {
  set_time_limit(120s)
  tab = open_club([honest], modest[..1])
  tab.set_frame_rate(4)
  whole = saved_text(tab)
  is_cut = each(false, true)
  tab.store(:local, slot_key, none)
  for at in 0..whole.size {
    damaged = if is_cut { "{whole[..at]}" } else { "{whole[..at]}#{whole[at + 1..]}" }
    tab.store(:local, slot_key, damaged)
    expect (damaged, notices(tab)) == (damaged, afresh)
    expect saved_text(tab) == damaged and tab.stored_keys(:local) == [slot_key]
  }
}

test "a save that has every tale opens with no notice, even if it was edited by hand" {
  tab = open_club([modest], [])
  edited = saved_text(tab).replace("22", " 99 ").replace(`"yarns"`, `"note": "mine", "yarns"`)
  tab.store(:local, slot_key, edited)
  tab.reload()
  expect notices(tab) == "" and shown(tab, ".record") == "record 99"
}

type Discovery = on_opening | heard | unheard

test "however the page finds a bad save, it says so before replacing it, and keeps the text" {
  set_time_limit(120s)
  (discovery, has_yarn) = (each(Discovery.all), each(false, true))
  tab = open_club(if has_yarn { [modest] } else { [] }, [])
  if not has_yarn { tab.store(:local, slot_key, none) }
  tab.store(:local, slot_key, "torn", is_heard: discovery == :heard)
  if discovery == :on_opening { tab.reload() }

  // A tab that missed the damage only finds it when it comes to save.
  if discovery == :unheard { say(tab, 3) }

  has_tales = has_yarn and discovery != :on_opening
  expect notices(tab) == if has_tales { still_holding } else { afresh }
  expect saved_text(tab) == "torn" and tab.count(css(".toast")) == 0
  say(tab, 3)
  expect notices(tab) == "" and is_kept(tab, "torn")
  tab.reload()
  expect notices(tab) == "" and shown(tab, ".measurement b") == "3 ft"
  expect shown(tab, ".banner p").ends_with(if has_tales { "1909" } else { "1908" })
}

test "only dismissing or moving ends the notice, and each bad save gets its own" {
  tab = open_tab("/")
  tab.store(:local, slot_key, "torn")
  pull_to(tab, 5)
  expect notices(tab) == afresh
  pick(tab, "Dismiss")
  expect notices(tab) == "" and saved_text(tab) == "torn"
  say(tab, 3)
  tab.store(:local, slot_key, "burnt")
  expect notices(tab) == still_holding
  say(tab, 1)
  expect notices(tab) == "" and is_kept(tab, "torn") and is_kept(tab, "burnt")
}

test "an open page keeps its sequels through a bad save, and choosing saves them as a move would" {
  tab = open_sequel(trilogy, [])
  whole = saved_text(tab)
  pick(tab, "A fresh tale")
  tab.store(:local, slot_key, "torn")
  expect notices(tab) == still_holding
  pick(tab, "The sequel")
  expect notices(tab) == "" and is_kept(tab, "torn") and saved_text(tab) == whole
}

test "a bad save isn't replaced while there's no room to keep it" {
  tab = open_tab("/")
  tab.store(:local, slot_key, "torn")
  tab.set_storage_full(true)
  expect notices(tab) == afresh
  say(tab, 3)
  expect notices(tab) == not_saved and saved_text(tab) == "torn"
  tab.set_storage_full(false)
  say(tab, 1)
  expect notices(tab) == "" and is_kept(tab, "torn")
  expect shown(tab, ".measurement b") == "3 ft | 1 ft"
}

test "every open tab is told of a bad save, even on a front page, until one saves the tales again" {
  (first, second) = (open_tab("/"), open_tab("/"))
  tell_small_tale(first)
  first.store(:local, slot_key, "torn")
  wait(1s)
  expect first.is_visible(css(".gazette")) and notices(first) == still_holding
  expect notices(second) == still_holding
  say(second, 3)
  wait(1s)
  expect notices(first) == "" and first.is_visible(css(".gazette")) and is_kept(first, "torn")
}

test "a bad save's notice comes into view on a phone that's scrolled down" {
  tab = open_club([], modest)
  tab.resize(360, 740)
  pick(tab, "Retract the flapjack stack")
  tab.scroll_by(css(".lectern"), 0.0, 2000.0)
  tab.store(:local, slot_key, "torn")
  wait(1s)
  expect is_inside(tab.bounding_box(css(".notice")), window_box(360, 740))
  expect not tab.overflows_horizontally(css("html"))
}

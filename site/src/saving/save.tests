// The claims stop at `save.apply`, so these read back what it really leaves in the browser.
import test_tabs { open_tab }
import ../helpers { enough_button, exaggerate, explain, pick, say, shown }
import ../rules/helpers as made { honest, retract, state }
import ../rules/tale { Move }
import ./helpers as saving { saved_moves, tell_honest_tale }

with test_tabs

test "what's saved is just what was said, sworn to and thrown away" {
  tab = open_tab("/")
  tell_honest_tale(tab)
  expect saved_moves(tab) == [honest]
  pick(tab, "Swear it’s all true")
  pick(tab, "On to the contest of 1909")
  expect saved_moves(tab) == [honest, []]
  say(tab, 20)
  explain(tab, "mostly air")
  exaggerate(tab, "boat", 15)
  pick(tab, "Retract the fish")
  say(tab, 17)
  told: List<Move> = [state(:fish, 20), :explain(:hollow), state(:boat, 15), retract(:fish, 17)]
  expect saved_moves(tab) == [honest, told]
  pick(tab, "Start over")
  tab.press("escape")
  expect saved_moves(tab) == [honest, told]
  pick(tab, "Start over")
  pick(tab, "Throw it away")
  expect saved_moves(tab) == [honest, []]
}

test "a tale outlasts a reload" {
  tab = open_tab("/")
  say(tab, 3)
  say(tab, 4)
  tab.reload()
  expect shown(tab, ".lectern h2") == "Boast 3 of 4 · The Way Home"
    and shown(tab, "#applause") == "30"
}

test "a press of Just enough is saved whole or not at all" {
  tab = open_tab("/")
  say(tab, 22)
  is_full = each(false, true)
  tab.set_storage_full(is_full)
  pressed = [state(:fish, 22), state(:boat, 43), state(:pine, 43), state(:pan, 22)]
  always(() => saved_moves(tab)[0].size is 1 | 4, () => tab.click(enough_button))
  expect shown(tab, "#applause") == "357"
  expect saved_moves(tab) == [if is_full { pressed[..1] } else { pressed[..] }]
  tab.set_storage_full(false)
  say(tab, 1)
  expect saved_moves(tab) == [pressed + [state(:snow, 1)]]
}

import test_tabs { open_tab }
import ../helpers { objection, pick, shown, slot_key, start_over }
import ../rules/helpers as made { state }
import ../rules/tale { Tale }

test "no save that the page wrote is taken for a damaged one" (club: Club) {
  expect read_club(json.encode(club)) == club
}

test "a saved sequel is refused with any one character spoiled, and never read as a fresh tale" {
  first = Tale { moves: [state(:pan, 10), :explain(:curled)] }
  (tale, yarns) = (json.encode(first.sequel().sequel()), json.encode([first, first.sequel()]))
  whole = "\{\"tale\":{tale},\"yarns\":{yarns}}"
  expect read_club(whole)?.tale.part() == 3 and read_club(whole).map(it => json.encode(it)) == whole
  for at in 0..whole.size { expect read_club("{whole[..at]}#{whole[at + 1..]}") is none }
}

// The page wrote this before it had sequels.
const old_save = `{"tale":{"moves":[{"state":{"measure":"fish","size":8}}]},"yarns":[{"moves":[{"state":{"measure":"fish","size":100}},{"explain":"hollow"},{"explain":"oily"},{"state":{"measure":"boat","size":200}},{"state":{"measure":"pine","size":200}},{"explain":"soil"},{"explain":"curled"},{"state":{"measure":"pan","size":50}},{"state":{"measure":"snow","size":46}},{"state":{"measure":"ox","size":46}},{"state":{"measure":"barn","size":100}},{"state":{"measure":"road","size":14}},{"retract":{"measure":"road","size":12}},{"state":{"measure":"stack","size":192}},{"state":{"measure":"board","size":150}}]}]}`

test "a save from before there were sequels opens as fresh tales, and has a sequel" with test_tabs {
  tab = open_tab("/")
  tab.store(:local, slot_key, old_save)
  tab.reload()
  expect shown(tab, ".notice, .choice") == "" and objection(tab) == "Mabel objects | 8 ft | 3 ft"
  expect shown(tab, "#applause, #to-beat, #explain small") == "75 | 3,212 | 4 of 4 left"
  start_over(tab)
  pick(tab, "The sequel")
  expect shown(tab, ".measurement b") == "200 ft | 200 ft | 50 ft | 46 ft | 100 ft"
}

// What the tests of saving share.
import json
import test_tabs { BrowserTab, css }
import ../helpers { enough_button, pick, pull_to, saved_text, say, shown }
import ../rules/club { Change, Club }
import ../rules/helpers as made { retract, state }
import ../rules/measures { boasts }
import ../rules/tale { Move }

pub const afresh = "Your saved tales couldn’t be read, so the contest starts afresh. The old save is kept in this browser."

pub const still_holding = "Your saved tales couldn’t be read. This page still has what it last read, and your next move saves that. If you leave first, the contest starts afresh. The old save is kept in this browser."

pub const not_saved = "Your changes couldn't be saved on this device."
pub const unsaved_notice = css("[role=alert]", showing: not_saved)

// The words of each notice that shows.
pub fn notices(tab: BrowserTab) -> Text { shown(tab, "[role=alert] p") }

pub fn is_kept(tab: BrowserTab, text: Str) -> Bool {
  tab.stored_keys(:local).any(key => tab.stored(:local, key) == text)
}

// The moves of each saved yarn, and then those of the tale that's being told.
pub fn saved_moves(tab: BrowserTab) -> List<List<Move>> {
  found = json.try_decode<Club>(saved_text(tab)) else panic("what was saved can't be read")
  (found.yarns + [found.tale]).map(it => it.moves)
}

pub fn tell_honest_tale(tab: BrowserTab) {
  for size in [3, 1, 1, 2] { say(tab, size) }
}

// Two years with every kind of change. Some points differ only in their year or in one number.
pub const session: List<Change> = [
  :play(state(:fish, 5)), :start_over, :play(state(:fish, 6)), :play(:explain(:curled)),
  :play(state(:snow, 1)), :play(state(:road, 1)), :play(state(:board, 2)),
  :play(retract(:road, 2)), :finish, :play(state(:fish, 6)), :play(state(:pan, 6)),
]

// Goes as far as the last press of a change, and gives the button that's left to press.
pub fn line_up(tab: BrowserTab, change: Change) -> Text {
  match change {
    :start_over => {
      pick(tab, "Start over")
      return "Throw it away"
    }
    :choose(:fresh) => return "A fresh tale"
    :choose(:sequel) => return "The sequel"
    :just_enough(_) => return enough_button
    :finish => return "Swear it’s all true"
    :play(:explain(explanation)) => { pick(tab, "Explain: {explanation.label}") }
    :play(:retract(given)) => {
      pick(tab, "Retract the {given.measure.label}")
      pull_to(tab, given.size)
    }
    :play(:state(given)) => {
      if not boasts.has(given.measure) { pick(tab, "Stretch the {given.measure.label}") }
      pull_to(tab, given.size)
    }
  }

  "Say it"
}

// The state of the contest: the club's saved tales, and the move that the teller is lining up.
import json
import storage
import widgets/toasts
import ./keepsake
import ./rules/club { Change, Club, Kind, allows }
import ./rules/explanations { Explanation }
import ./rules/measures { Measure, Measurement }
import ./rules/sums { challenge }
import ./rules/tale { Move, Tale }
import ./saving/format { read_club }
import ./saving/notices

// If another tab moves the tale on, whatever was being lined up here no longer fits it.
live saved = storage.slot(
  format.key,
  Club(),
  from_text: read_club,
  shows_notice: false,
  on.outside_change: put_down(),
)

// A page that was open when its save went bad goes on with the club that it last read.
task tell_of_bad_save {
  restart on @saved.is_unreadable

  if @saved.is_unreadable {
    notices.post(if @saved.found is none { :starting_afresh } else { :still_holding })
  } else {
    notices.take_down(:bad_save)
  }
}

// The slot tries a failed save again at any change, even one that the club refuses.
task end_unsaved_notice {
  restart on @saved.has_failed

  if not @saved.has_failed { notices.take_down(:unsaved_change) }
}

// The club that this tab holds in place of a bad save, which may be the only good copy.
var stranded: Club? = none

live held_over: Club? = if @saved.is_unreadable { @saved.found } else { none }

task mind_stranded_club {
  restart on @held_over

  // A tab that started afresh itself has only its unsaved moves, and no earlier tales.
  has_earlier_tales = @stranded is not none or not @saved.has_failed
  if has_earlier_tales and @held_over is some(held) { @stranded = held }
  rescue_if_replaced()
}

// A slot whose save has failed stops taking other tabs' values, so it wouldn't notice.
live other_tabs = storage.watch(format.key, on.outside_change: rescue_if_replaced())

fn rescue_if_replaced() {
  held = @stranded else return

  // If there's no save at all, the teller has cleared the browser, and nothing is put back in it.
  if Storage.get(:local, format.key) is some(text) {
    newer = read_club(text) else return
    if not newer.carries_on(held) {
      is_kept = keepsake.keep("{format.key}.earlier", json.encode(held))
      notices.post(if is_kept { :copy_kept } else { :no_room_for_copy })
    }
  }

  @stranded = none
}

// The one way to change the saved club, as app.stet claims. This says whether it was changed.
// `it` is the newest saved club, which may be ahead of the one that the teller has `seen`.
fn save(change: Change, seen: Club) -> Bool {
  // The teller has to have the notice before a bad save is replaced, even if this tab was asleep.
  was_unreadable = @saved.is_unreadable
  @saved.read_again()
  if @saved.is_unreadable and not was_unreadable { return false }

  is_made = @saved.change(it => it.apply(change, seen))
  if is_made {
    notices.clear()
    if @saved.has_failed { notices.post(:not_saved) } else { @stranded = none }
  }

  if not is_made and @club != seen {
    toasts.show("The tale has changed in another tab, so that wasn’t done.", kind: :warning)
  }

  is_made
}

pub live club: Club = @saved.value
pub live tale: Tale = @club.tale
pub live challenged = challenge(@tale)

// The kinds of answer. Choosing one says nothing yet, and only shows what would follow from it.
pub type Answer = exaggerate(Measure) | retract(Measure) | explain(Explanation)

pub var answer: Answer? = none

// How far the tape has been pulled. This is none until it's touched, so that a double click can't
// state the next boast too.
var pulled: Int? = none

pub live on_tape: Measure? = match @answer {
  some(:exaggerate(measure)) | some(:retract(measure)) => measure
  some(:explain(_)) => none
  none => if @challenged is none { @tale.next_boast() } else { none }
}

// How far in the tape will go. A prop that's being stretched can't shrink.
pub fn least_for(measure: Measure) -> Int {
  if @answer is some(:exaggerate(_)) { @tale.size(measure) } else { measure.least }
}

pub live reading: Measurement? = @on_tape.map(
  measure => Measurement.nearest(measure, max(@pulled else @tale.size(measure), least_for(measure)))
)

live draft: Move? = match @answer {
  some(:explain(explanation)) => Move.explain(explanation)
  some(:retract(_)) => @reading.map(it => Move.retract(it))
  else => @reading.map(it => Move.state(it))
}

// The tale as it would be if the teller spoke now.
pub live imagined: Tale = if @draft is some(move) { @tale.after(move) } else { @tale }

pub live can_speak =
  @draft is some(move) and allows(@tale, move) and (@pulled is not none or move is :explain(_))

pub fn choose_kind(kind: Kind) {
  if save(:choose(kind), @club) { put_down() }
}

pub fn choose(chosen: Answer) {
  @answer = chosen
  @pulled = none
}

pub fn pull(size: Int) { @pulled = size }

pub fn put_down() {
  @answer = none
  @pulled = none
}

pub fn speak() {
  move = @draft else return
  if @can_speak { tell(:play(move)) }
}

pub fn settle(listed: [Measurement]) { tell(:settle(listed)) }

fn tell(change: Change) {
  if not save(change, @club) { return }
  put_down()

  // On a small screen, the listeners may have been scrolled out of sight.
  Window.scroll_into_view("seats")
}

pub fn start_over(seen: Club) {
  _ = save(:start_over, seen)
  put_down()
}

var open_year: Int? = none

// The year and the yarn that are being read in place of the contest, as long as the club has them.
pub live front_page: (Int, Tale)? = if @open_year is some(year)
    and @club.yarn_of(year) is some(yarn) {
  (year, yarn)
} else {
  none
}

pub fn swear() {
  year = @club.year()
  if save(:finish, @club) { read_yarn(year) }
}

pub fn read_yarn(year: Int) {
  put_down()
  @open_year = year
}

pub fn return_to_hall() { @open_year = none }

// Tonight's tale, and the move that the teller is lining up.
import ./rules/allowed { allows }
import ./rules/club { Change, Club, Kind }
import ./rules/explanations { Explanation }
import ./rules/measures { Measure, Measurement }
import ./rules/sums { challenge }
import ./rules/tale { Move, Tale }
import ./saving/save

pub live tale: Tale = save.club.tale
pub live challenged = challenge(@tale)

// The kinds of answer. Choosing one says nothing yet, and only shows what would follow from it.
pub type Answer = exaggerate(Measure) | retract(Measure) | explain(Explanation)

pub var answer: Answer? = none

// How far the tape has been pulled. This is none until it's touched, so that a double click can't
// state the next boast too.
var pulled: Int? = none

pub live on_tape: Measure? = match @answer {
  some(:exaggerate(measure)) | some(:retract(measure)) => measure
  some(:explain(_)) => none
  none => if @challenged is none { @tale.next_boast() } else { none }
}

// How far in the tape will go. A prop that's being stretched can't shrink.
pub fn least_for(measure: Measure) -> Int {
  if @answer is some(:exaggerate(_)) { @tale.size(measure) } else { measure.least }
}

pub live reading: Measurement? = @on_tape.map(
  measure => Measurement.nearest(measure, max(@pulled else @tale.size(measure), least_for(measure)))
)

live draft: Move? = match @answer {
  some(:explain(explanation)) => Move.explain(explanation)
  some(:retract(_)) => @reading.map(it => Move.retract(it))
  else => @reading.map(it => Move.state(it))
}

// The tale as it would be if the teller spoke now.
pub live imagined: Tale = if @draft is some(move) { @tale.after(move) } else { @tale }

pub live can_speak =
  @draft is some(move) and allows(@tale, move) and (@pulled is not none or move is :explain(_))

pub fn choose_kind(kind: Kind) {
  if save.apply(:choose(kind), save.club) { put_down() }
}

pub fn choose(chosen: Answer) {
  @answer = chosen
  @pulled = none
}

pub fn pull(size: Int) { @pulled = size }

pub fn put_down() {
  @answer = none
  @pulled = none
}

// If another tab moves the tale on, whatever was being lined up here no longer fits it.
task drop_stale_move {
  restart on save.outside_changes

  put_down()
}

pub fn speak() {
  move = @draft else return
  if @can_speak { tell(:play(move)) }
}

pub fn give_just_enough(listed: [Measurement]) { tell(:just_enough(listed)) }

fn tell(change: Change) {
  if not save.apply(change, save.club) { return }
  put_down()

  // On a small screen, the listeners may have been scrolled out of sight.
  Window.scroll_into_view("seats")
}

pub fn start_over(seen: Club) {
  _ = save.apply(:start_over, seen)
  put_down()
}

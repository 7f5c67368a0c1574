// The state of the contest: the club's saved tales, and the move that the teller is lining up.
import storage
import ./rules/club { Club, allows }
import ./rules/measures { Measure, Measurement }
import ./rules/sums { challenge }
import ./rules/tale { Move, Tale }

// If another tab moves the tale on, whatever was being lined up here no longer fits it.
live saved = storage.slot("it-was-this-big", Club(), on.outside_change: put_down())

pub live club: Club = @saved.value
pub live tale: Tale = @club.tale
pub live challenged = challenge(@tale)

// How far the tape has been pulled. This is none until it's touched, so that a double click can't
// state the next boast too.
var pulled: Int? = none

pub live on_tape: Measure? = if @challenged is none { @tale.next_boast() } else { none }

pub live reading: Measurement? =
  @on_tape.map(measure => Measurement.nearest(measure, @pulled else @tale.size(measure)))

live draft: Move? = @reading.map(it => Move.state(it))

// The tale as it would be if the teller spoke now.
pub live imagined: Tale = if @draft is some(move) { @tale.after(move) } else { @tale }

pub live can_speak = @pulled is not none and @draft is some(move) and allows(@tale, move)

pub fn pull(size: Int) { @pulled = size }

pub fn put_down() { @pulled = none }

pub fn speak() {
  move = @draft else return
  if @can_speak and @saved.change(it => it.play(move)) { put_down() }
}

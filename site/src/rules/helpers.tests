import random
import ./allowed { allows, is_complete }
import ./club { Change, Club, Kind }
import ./explanations { Explanation }
import ./measures { Measure, Measurement }
import ./sums { challenge, settling_sizes }
import ./tale { Move, Tale }

pub fn state(measure: Measure, size: Int) -> Move { :state(Measurement { measure, size }) }

pub fn retract(measure: Measure, size: Int) -> Move { :retract(Measurement { measure, size }) }

pub fn tale_of(moves: [Move]) -> Tale { Tale { moves } }

pub fn sequel_to(yarn: [Move], moves: [Move]) -> Tale { Tale { ..tale_of(yarn).sequel(), moves } }

// No two sizes are the same, so a formula that reads the wrong one gets a different answer.
pub const sample: List<Move> = [
  state(:fish, 21), state(:snow, 7), state(:road, 11), state(:board, 90), state(:boat, 50),
  state(:pine, 60), state(:pan, 23), state(:ox, 13), state(:barn, 19), state(:stack, 31),
]

// The smallest tale that can be sworn to.
pub const honest: List<Move> = [state(:fish, 3), state(:snow, 1), state(:road, 1), state(:board, 2)]

// Two tales that can really be told, with every size stated. The second has no size in common with
// the first.
pub const modest: List<Move> = [
  state(:fish, 22), state(:boat, 45), state(:pine, 70), state(:pan, 24), state(:snow, 11),
  state(:ox, 14), state(:barn, 26), state(:road, 3), state(:stack, 31), state(:board, 37),
]

pub const less_modest: List<Move> = [
  state(:fish, 23), state(:boat, 50), state(:pine, 80), state(:pan, 25), state(:snow, 13),
  state(:ox, 16), state(:barn, 29), state(:road, 5), state(:stack, 40), state(:board, 60),
]

// A tale with the longest fish on the tape, which earns 3,212 applause.
pub const whopper: List<Move> = [
  state(:fish, 100), :explain(:hollow), :explain(:oily), state(:boat, 200), state(:pine, 200),
  :explain(:soil), :explain(:curled), state(:pan, 50), state(:snow, 46), state(:ox, 46),
  state(:barn, 100), state(:road, 14), retract(:road, 12), state(:stack, 192), state(:board, 150),
]

// A tale with one prop, which earns 212 applause.
pub const small: List<Move> = [
  state(:fish, 8), state(:pan, 10), state(:snow, 5), state(:road, 3), state(:board, 45),
]

// Its sequel, in which the pan grows.
pub const small_sequel: List<Move> = [
  state(:fish, 11), state(:boat, 15), state(:pan, 11), retract(:fish, 12), retract(:boat, 17),
  :explain(:curled), state(:snow, 5), state(:road, 4), state(:board, 46),
]

// The whopper and two sequels, the last of which has every boast at its tape's end.
pub const trilogy: List<List<Move>> = [
  whopper,
  [
    state(:fish, 100), state(:snow, 60), :explain(:cold), :explain(:popcorn), :explain(:downhill),
    state(:road, 20), state(:stack, 92), state(:board, 151), retract(:board, 150),
  ],
  [
    state(:fish, 100), state(:snow, 60), state(:road, 40), state(:stack, 184), :explain(:syrup),
    state(:board, 400), :explain(:bears),
  ],
]

fn plays(moves: [Move]) -> List<Change> { moves.map(it => Change.play(it)) }

// A new club after these changes. The test fails if it refuses any.
pub fn club_after(changes: [Change]) -> Club {
  var club = Club()
  for change in changes { expect club.apply(change, copy club) }

  club
}

// A club that has sworn to `yarns`, oldest first, and is partway through `told`. Each tale after
// the first is of this `kind`.
pub fn club_of(yarns: [List<Move>], told: [Move], kind: Kind = :fresh) -> Club {
  between: List<Change> = if kind == :sequel { [:finish, :choose(:sequel)] } else { [:finish] }
  club_after(yarns.flat_map(yarn => plays(yarn) + between) + plays(told))
}

// A whole game, played at random by a teller who takes the hints and leans to the smaller sizes.
pub fn random_game(seed: Int, start: Tale = Tale {}) -> List<Move> {
  var dice = random.new(seed), tale = start
  while not is_complete(tale) {
    raised = challenge(tale)?.objection
    var open = Explanation.all.map(it => Move.explain(it))
    for measure in Measure.all {
      if raised is some(objection) and not objection.mentions(measure) { continue }
      (low, high) = if raised is some(objection) {
        settling_sizes(objection, measure, tale) else (measure.least, measure.least)
      } else {
        (measure.least, measure.most)
      }

      size = low + dice.below(dice.below(high - low + 1) + 1)
      open.extend(List.filled(4, state(measure, size)))
      if raised is not none { open.push(retract(measure, size)) }
    }

    open.retain(move => allows(tale, move))
    if not open.is_empty() { tale = tale.after(open[dice.below(open.size)]) }
  }

  tale.moves
}

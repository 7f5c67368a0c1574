import ./measures { Measure, Measurement }
import ./tale { Move, Tale }

pub fn state(measure: Measure, size: Int) -> Move { :state(Measurement { measure, size }) }

pub fn retract(measure: Measure, size: Int) -> Move { :retract(Measurement { measure, size }) }

pub fn tale_of(moves: [Move]) -> Tale { Tale { moves } }

// No two sizes are the same, so a formula that reads the wrong one gets a different answer.
pub const sample: List<Move> = [
  state(:fish, 21), state(:snow, 7), state(:road, 11), state(:board, 90), state(:boat, 50),
  state(:pine, 60), state(:pan, 23), state(:ox, 13), state(:barn, 19), state(:stack, 31),
]

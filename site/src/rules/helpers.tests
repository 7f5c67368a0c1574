import ./measures { Measure, Measurement }
import ./tale { Move, Tale }

pub fn state(measure: Measure, size: Int) -> Move { :state(Measurement { measure, size }) }

pub fn retract(measure: Measure, size: Int) -> Move { :retract(Measurement { measure, size }) }

pub fn tale_of(moves: [Move]) -> Tale { Tale { moves } }

// A tale is everything that the teller has said, in order. Nothing is ever taken out of it, and
// every size is read from it, so there's no second copy of a number that could drift.
import json { Json }
import ./explanations { Explanation }
import ./measures { Measure, Measurement, boasts }

// A retraction takes back a measurement, and holds the one that replaces it.
pub type Move = state(Measurement) | retract(Measurement) | explain(Explanation)

pub data Tale { moves: List<Move> = [] }

pub Move is Json
pub Tale is Json

// The size that this move gives to `measure`, if it gives one.
pub fn Move.size_of(self, measure: Measure) -> Int? {
  match self {
    :state(given) | :retract(given) if given.measure == measure => given.size
    else => none
  }
}

// The size that the teller has stated, if they have.
pub fn Tale.stated(self, measure: Measure) -> Int? {
  claim if result is some(size) { measure.least <= size <= measure.most }
  claim if @moves.is_empty() { result is none }

  latest_size(@moves, measure)
}

fn latest_size(moves: [Move], measure: Measure) -> Int? {
  claim if result is some(size) { measure.least <= size <= measure.most }
  claim if moves.is_empty() { result is none }

  last = try moves.last()
  if last.size_of(measure) is some(size) { return size }
  latest_size(moves[..moves.size - 1], measure)
}

// The stated size, or else the ordinary one.
pub fn Tale.size(self, measure: Measure) -> Int { @stated(measure) else measure.least }

pub fn Tale.has_accepted(self, explanation: Explanation) -> Bool {
  @moves.has(:explain(explanation))
}

// The accepted explanations, in the order that they were given.
pub fn Tale.explanations(self) -> List<Explanation> {
  @moves.filter_map(move => if move is :explain(explanation) { explanation } else { none })
}

// The boast that opens the next chapter, unless they've all been told.
pub fn Tale.next_boast(self) -> Measure? {
  claim result == boasts.first_where(boast => @stated(boast) is none)

  for boast in boasts {
    if @stated(boast) is none { return boast }
  }

  none
}

// The tale as it would be after one more move.
pub fn Tale.after(self, move: Move) -> Tale {
  claim result.moves == @moves + [move]
  claim every measure: Measure {
    result.stated(measure)
      == if move.size_of(measure) is some(size) { some(size) } else { @stated(measure) }
  }

  Tale { moves: copy @moves + [move] }
}

// The tale as it stood after its first `count` moves.
pub fn Tale.rewound(self, count: Int) -> Tale { Tale { moves: @moves[..count] } }

// A tale is what it inherited, and everything that the teller has said since, in order. Nothing is
// ever taken out of it, and every size is read from it, so no later year can change how it reads.
import json { Json }
import ./explanations { Explanation }
import ./measures { Measure, Measurement, boasts, heirlooms }

// A retraction takes back a measurement, and holds the one that replaces it. To state the size of
// an inherited prop is to say that it has grown.
pub type Move = state(Measurement) | retract(Measurement) | explain(Explanation)

// How last year's yarn ended, and which part of its run it was.
pub data Prequel { part: Size, sizes: List<Measurement>, explanations: List<Explanation> }

// A fresh tale has no prequel.
pub data Tale { moves: List<Move> = [], prequel: Prequel? = none }

pub Move is Json
pub Prequel is Json
pub Tale is Json

// The size that this move gives to `measure`, if it gives one.
pub fn Move.size_of(self, measure: Measure) -> Int? {
  match self {
    :state(given) | :retract(given) if given.measure == measure => given.size
    else => none
  }
}

// The size that the teller has stated in this tale, if they have.
pub fn Tale.stated(self, measure: Measure) -> Int? {
  claim if result is some(size) { measure.least <= size <= measure.most }
  claim if @moves.is_empty() { result is none }

  latest_size(@moves, measure)
}

fn latest_size(moves: [Move], measure: Measure) -> Int? {
  claim if result is some(size) { measure.least <= size <= measure.most }
  claim if moves.is_empty() { result is none }

  last = try moves.last()
  if last.size_of(measure) is some(size) { return size }
  latest_size(moves[..moves.size - 1], measure)
}

pub fn Tale.is_sequel(self) -> Bool { @prequel is not none }

// Which part of its run this is. A fresh tale is part 1.
pub fn Tale.part(self) -> Int { Int(@prequel?.part else 0) + 1 }

// The size that last year's yarn ended with, if this is its sequel and it had one.
pub fn Tale.last_year(self, measure: Measure) -> Int? {
  claim if result is some(size) { measure.least <= size <= measure.most }

  (try @prequel).sizes.first_where(it => it.measure == measure)?.size
}

// The size that a prop came into this tale with, whatever has been said of it since.
pub fn Tale.inherited(self, measure: Measure) -> Int? {
  if heirlooms.has(measure) { @last_year(measure) } else { none }
}

// The size that the teller is being held to, which is the stated one or else the inherited one.
pub fn Tale.held(self, measure: Measure) -> Int? {
  if @stated(measure) is some(size) { size } else { @inherited(measure) }
}

// The size that the teller is being held to, or else the ordinary one.
pub fn Tale.size(self, measure: Measure) -> Int { @held(measure) else measure.least }

pub fn Tale.has_accepted(self, explanation: Explanation) -> Bool {
  (@prequel is some(prequel) and prequel.explanations.has(explanation))
    or @moves.has(:explain(explanation))
}

// The accepted explanations from every year of the run, in the order that they were given.
pub fn Tale.explanations(self) -> List<Explanation> {
  @inherited_explanations() + @new_explanations()
}

pub fn Tale.inherited_explanations(self) -> List<Explanation> { @prequel?.explanations else [] }

pub fn Tale.new_explanations(self) -> List<Explanation> {
  claim result.size == @moves.count(move => move is :explain(_))

  @moves.filter_map(move => if move is :explain(explanation) { explanation } else { none })
}

// The boast that opens the next chapter, unless they've all been told.
pub fn Tale.next_boast(self) -> Measure? {
  claim result == boasts.first_where(boast => @stated(boast) is none)

  for boast in boasts {
    if @stated(boast) is none { return boast }
  }

  none
}

// The tale as it would be after one more move.
pub fn Tale.after(self, move: Move) -> Tale {
  claim result.moves == @moves + [move] and result.prequel == @prequel
  claim every measure: Measure {
    result.stated(measure)
      == if move.size_of(measure) is some(size) { some(size) } else { @stated(measure) }
  }

  Tale { ..copy self, moves: copy @moves + [move] }
}

// The tale as it would be after stating each of these in turn.
pub fn Tale.after_stating(self, sizes: [Measurement]) -> Tale {
  Tale { ..copy self, moves: copy @moves + sizes.map(it => Move.state(it)) }
}

// The tale as it stood after its first `count` moves.
pub fn Tale.rewound(self, count: Int) -> Tale { Tale { ..self, moves: @moves[..count] } }

// The tale that carries this one on, before its first move.
pub fn Tale.sequel(self) -> Tale {
  claim result.moves.is_empty() and result.is_sequel() and result.part() == @part() + 1

  // It starts with exactly the props and the explanations that this one ended with.
  claim every measure: Measure {
    result.held(measure)
      == if measure is :boat | :pine | :pan | :ox | :barn { @held(measure) } else { none }
  }

  claim every explanation: Explanation {
    result.has_accepted(explanation) == @has_accepted(explanation)
  }

  // It knows the boasts that it has to beat.
  claim every boast in boasts { result.last_year(boast) == @stated(boast) }

  sizes =
    Measure.all.filter_map(measure => @held(measure).map(size => Measurement { measure, size }))
  Tale { prequel: Prequel { part: @part(), sizes, explanations: @explanations() } }
}

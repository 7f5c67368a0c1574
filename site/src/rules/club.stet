// The rules of the contest: which moves may be made, and how a tale becomes the record.
import json { Json }
import ./explanations { Explanation }
import ./measures { Measure, Measurement, boasts }
import ./objections { Objection, effect }
import ./sums { challenge, conflict }
import ./tale { Move, Tale }

// The room will swallow only so many explanations in one tale.
pub const most_explanations = 4

// The year of the record that stands before anyone has played.
pub const founding_year = 1907

pub const founding_tale = Tale {
  moves: [
    :state(Measurement { measure: :fish, size: 9 }),
    :state(Measurement { measure: :pan, size: 10 }),
    :state(Measurement { measure: :snow, size: 4 }),
    :state(Measurement { measure: :road, size: 3 }),
    :state(Measurement { measure: :board, size: 20 }),
  ],
}

pub fn explanations_left(tale: Tale) -> Int { most_explanations - tale.explanations().size }

// The explanations that would help with an objection, and haven't been used.
pub fn explanations_for(objection: Objection, tale: Tale) -> List<Explanation> {
  Explanation.all.filter(
    it => effect(it, objection) is some(:eases(_)) and not tale.has_accepted(it)
  )
}

pub fn allows(tale: Tale, move: Move) -> Bool {
  objection = challenge(tale)?.objection
  match move {
    :state(given) => tale.stated(given.measure) is none and is_called_for(given, objection, tale)
    :retract(given) => tale.stated(given.measure) is some(size) and size != given.size
    :explain(explanation) => objection is some(raised)
      and explanations_left(tale) > 0
      and explanations_for(raised, tale).has(explanation)
  }
}

// A challenge calls for its remedy, made bigger than usual. A quiet room calls for the next boast.
fn is_called_for(given: Measurement, objection: Objection?, tale: Tale) -> Bool {
  raised = objection else return tale.next_boast() == given.measure
  raised.remedy == given.measure and given.size > given.measure.least
}

pub fn is_complete(tale: Tale) -> Bool { tale.next_boast() is none and challenge(tale) is none }

// `tale` is the one that's being told, and `yarns` has those that were finished, oldest first.
pub type Club { pub readonly tale: Tale = Tale {}, pub readonly yarns: List<Tale> = [] }

pub Club is Json

pub fn Club.new() -> Club { Club {} }

pub fn Club.year(self) -> Int { founding_year + @yarns.size + 1 }

// The local record, which is last year's yarn.
pub fn Club.record(self) -> Tale { @yarns.last() else founding_tale }

// The yarn that was told in a year, if that year's contest is over.
pub fn Club.yarn_of(self, year: Int) -> Tale? {
  if year == founding_year { founding_tale } else { @yarns.get(year - founding_year - 1) }
}

// Makes a move if the rules allow it, and says whether they did.
pub fn Club.play(edit self, move: Move) -> Bool {
  claim result == allows(old @tale, move)
  claim @tale.moves == if result { old @tale.moves + [move] } else { old @tale.moves }
  claim @yarns == old @yarns

  // A stated measurement stays exactly as given, unless this move retracts that very one.
  claim every measure: Measure {
    if (old @tale).stated(measure) is some(size) {
      @tale.stated(measure) == size or (move is :retract(given) and given.measure == measure)
    }
  }

  // An accepted explanation stays accepted.
  claim every explanation: Explanation {
    if (old @tale).has_accepted(explanation) { @tale.has_accepted(explanation) }
  }

  // Nobody is ever held to a number that they want to take back.
  claim if move is :retract(given) and (old @tale).stated(given.measure) is some(size) {
    size == given.size or (result and @tale.stated(given.measure) == given.size)
  }

  if not allows(@tale, move) { return false }
  @tale = @tale.after(move)
  true
}

// Ends the tale if it's complete, and says whether it was.
pub fn Club.finish(edit self) -> Bool {
  claim result == is_complete(old @tale)
  claim if result {
    @record() == old @tale
      and @year() == old @year() + 1
      and @tale.moves.is_empty()
      and @yarns == old @yarns + [old @tale]
  } else {
    identical(self, old self)
  }

  // No yarn becomes the record with a boast missing, or with a sum that doesn't add up.
  claim if result {
    every boast in boasts { @record().stated(boast) is not none }
  }

  claim if result {
    every objection: Objection { conflict(objection, @record()) is none }
  }

  if not is_complete(@tale) { return false }
  @yarns.push(replace(edit @tale, Tale {}))
  true
}

// Throws away the tale that's being told.
pub fn Club.start_over(edit self) {
  claim @tale.moves.is_empty() and @yarns == old @yarns

  @tale = Tale {}
}

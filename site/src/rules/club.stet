// What a club does: how its tale is chosen, added to, sworn to or thrown away.
import json { Json }
import ./allowed { allows, is_complete }
import ./enough { just_enough }
import ./explanations { Explanation }
import ./measures { Measure, Measurement, boasts }
import ./objections { Objection }
import ./sums { conflict }
import ./tale { Move, Tale }

// The year of the record that stands before anyone has played.
pub const founding_year = 1907

pub const founding_tale = Tale {
  moves: [
    :state(Measurement { measure: :fish, size: 9 }),
    :state(Measurement { measure: :pan, size: 10 }),
    :state(Measurement { measure: :snow, size: 4 }),
    :state(Measurement { measure: :road, size: 3 }),
    :state(Measurement { measure: :board, size: 20 }),
  ],
}

pub type Kind = fresh | sequel

// `tale` is the one that's being told, and `yarns` has those that were finished, oldest first.
pub type Club { pub readonly tale: Tale = Tale {}, pub readonly yarns: List<Tale> = [] }
  // These cover any method that's added later. No yarn is ever changed or lost, and the only
  // new one is the tale that was being told, once it's complete.
  claim every method {
    @yarns == old @yarns or (is_complete(old @tale) and @yarns == old @yarns + [old @tale])
  }

  // Short of starting over, the tale gains one move that the rules allow, or all the sizes that are
  // just enough, or becomes the record. Until its first move, it can also be swapped for another
  // that has none.
  claim every method except [start_over, apply] {
    @tale == old @tale
      or (old @tale.moves.is_empty() and @tale.moves.is_empty())
      or (@tale.moves.last() is some(move)
        and allows(old @tale, move)
        and @tale.moves == old @tale.moves + [move])
      or @tale == (old @tale).after_stating(just_enough(old @tale))
      or (@tale.moves.is_empty() and @yarns == old @yarns + [old @tale])
  }

  // A tale keeps what it inherited, and a new one is fresh or else the sequel to the latest yarn.
  claim every method {
    (@tale.prequel == old @tale.prequel and @yarns == old @yarns)
      or @tale == Tale {}
      or (@yarns.last() is some(latest) and @tale == latest.sequel())
  }

pub Club is Json

pub fn Club.new() -> Club { Club {} }

pub fn Club.year(self) -> Int { founding_year + @yarns.size + 1 }

// The local record, which is last year's yarn.
pub fn Club.record(self) -> Tale { @yarns.last() else founding_tale }

// The yarn that was told in a year, if that year's contest is over.
pub fn Club.yarn_of(self, year: Int) -> Tale? {
  if year == founding_year { founding_tale } else { @yarns.get(year - founding_year - 1) }
}

// Whether this club has gone on from an `earlier` one, and wasn't started afresh. Only its yarns
// can show that of a club that has just started over.
pub fn Club.carries_on(self, earlier: Club) -> Bool {
  claim if result {
    every at in 0..earlier.yarns.size { @yarns.get(at) == earlier.yarns[at] }
  }

  count = earlier.yarns.size
  if @yarns.size < count or @yarns[..count] != earlier.yarns { return false }
  told = @yarns.get(count) else @tale
  (count > 0 and told == Tale {}) or told.moves.starts_with(earlier.tale.moves)
}

// The sequel to last year's yarn, for as long as there's a choice. The founding record has none.
pub fn Club.offered_sequel(self) -> Tale? {
  claim (result is not none) == (@year() >= 1909 and @tale.moves.is_empty())
  claim result is none or result == @record().sequel()

  if @tale.moves.is_empty() { @yarns.last()?.sequel() } else { none }
}

// Picks which kind of tale is told, if there's still a choice, and says whether that's a change.
pub fn Club.choose(edit self, kind: Kind) -> Bool {
  claim is_outcome(old self, :choose(kind), self)
  claim result == (self != old self)

  sequel = @offered_sequel() else return false
  chosen = if kind == :sequel { sequel } else { Tale {} }
  if chosen == @tale { return false }
  @tale = chosen
  true
}

// Makes a move if the rules allow it, and says whether they did.
pub fn Club.play(edit self, move: Move) -> Bool {
  claim result == allows(old @tale, move)
  claim @tale.moves == if result { old @tale.moves + [move] } else { old @tale.moves }
  claim @yarns == old @yarns and @tale.prequel == old @tale.prequel

  // A stated measurement stays exactly as given, unless this move retracts that very one.
  claim every measure: Measure {
    if (old @tale).stated(measure) is some(size) {
      @tale.stated(measure) == size or (move is :retract(given) and given.measure == measure)
    }
  }

  // An inherited size stays too, unless this move retracts it or says that it has grown.
  claim every measure: Measure {
    if (old @tale).held(measure) is some(size) {
      @tale.held(measure) == size
        or (move is :retract(given) and given.measure == measure)
        or (move is :state(given) and given.measure == measure and given.size > size)
    }
  }

  // The size that's heard is the one that was said, and nobody puts another in the teller's mouth.
  claim every measure: Measure {
    if result and move is :state(given) | :retract(given) and given.measure == measure {
      @tale.stated(measure) == given.size
    } else {
      @tale.stated(measure) == (old @tale).stated(measure)
    }
  }

  // An accepted explanation stays accepted, and the only new one is the one that was just given.
  claim every explanation: Explanation {
    @tale.has_accepted(explanation)
      == ((old @tale).has_accepted(explanation) or (result and move == :explain(explanation)))
  }

  // Nobody is ever held to a number that they want to take back.
  claim if move is :retract(given) and (old @tale).held(given.measure) is some(size) {
    size == given.size or (result and @tale.stated(given.measure) == given.size)
  }

  if not allows(@tale, move) { return false }
  @tale = @tale.after(move)
  true
}

// States every size that was `listed` if they're just enough, or else none, and says which it did.
pub fn Club.give_just_enough(edit self, listed: [Measurement]) -> Bool {
  claim is_outcome(old self, :just_enough(listed), self)
  claim result == (self != old self)

  // No size that was stated changes, and neither does any boast or explanation.
  claim every measure: Measure {
    if boasts.has(measure) or (old @tale).stated(measure) is not none {
      @tale.stated(measure) == (old @tale).stated(measure)
    }
  }

  claim every explanation: Explanation {
    @tale.has_accepted(explanation) == (old @tale).has_accepted(explanation)
  }

  // An inherited size stays too, unless it grows.
  claim every measure: Measure { @tale.size(measure) >= (old @tale).size(measure) }

  if listed.is_empty() or listed != just_enough(@tale) { return false }
  @tale = @tale.after_stating(listed)
  true
}

// Ends the tale if it's complete, and says whether it was.
pub fn Club.finish(edit self) -> Bool {
  claim result == is_complete(old @tale)
  claim if result {
    @record() == old @tale
      and @year() == old @year() + 1
      and @tale == Tale {}
      and @yarns == old @yarns + [old @tale]
  } else {
    identical(self, old self)
  }

  // The yarn is filed under this year, and every other year keeps its own.
  claim if result { @yarn_of(old @year()) == old @tale }
  claim every year in founding_year..old @year() {
    @yarn_of(year) is not none and @yarn_of(year) == old @yarn_of(year)
  }

  // No yarn becomes the record with a boast missing, or with a sum that doesn't add up.
  claim if result {
    every boast in boasts { @record().stated(boast) is not none }
  }

  claim if result {
    every objection: Objection { conflict(objection, @record()) is none }
  }

  if not is_complete(@tale) { return false }
  @yarns.push(replace(edit @tale, Tale {}))
  true
}

// Throws away the tale that's being told, and the choice of a sequel with it.
pub fn Club.start_over(edit self) {
  claim @tale == Tale {} and @yarns == old @yarns

  @tale = Tale {}
}

// All that the page can do to a club.
pub type Change = choose(Kind) | play(Move) | just_enough(List<Measurement>) | finish | start_over

// Says that a change has done just what the rules call for, which is nothing if they refuse it.
pub spec fn is_outcome(was: Club, change: Change, now: Club) -> Bool {
  match change {
    :choose(kind) if was.tale.moves.is_empty() and was.yarns.last() is some(latest) => now.tale
        == (if kind == :sequel { latest.sequel() } else { Tale {} })
      and now.yarns == was.yarns
    :play(move) if allows(was.tale, move) => now.tale.moves == was.tale.moves + [move]
      and now.tale.prequel == was.tale.prequel
      and now.yarns == was.yarns
    :just_enough(listed) if listed == just_enough(was.tale) => now.tale.moves
        == was.tale.moves + listed.map(it => Move.state(it))
      and now.tale.prequel == was.tale.prequel
      and now.yarns == was.yarns
    :finish if is_complete(was.tale) => now.tale == Tale {} and now.yarns == was.yarns + [was.tale]
    :start_over => now.tale == Tale {} and now.yarns == was.yarns
    else => now == was
  }
}

// Makes a change if the rules allow it, and says whether it was made. `seen` is the club that the
// teller was looking at when they asked for it.
pub fn Club.apply(edit self, change: Change, seen: Club) -> Bool {
  claim if old self == seen { is_outcome(old self, change, self) }
  claim result == (old self == seen and (change == :start_over or self != old self))

  // No tale is added to, sworn to or thrown away unless the teller has seen it as it stands.
  claim self == old self or old self == seen

  if self != seen { return false }
  match change {
    :choose(kind) => @choose(kind)
    :play(move) => @play(move)
    :just_enough(listed) => @give_just_enough(listed)
    :finish => @finish()
    :start_over => {
      @start_over()
      true
    }
  }
}

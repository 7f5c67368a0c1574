// A listener's arithmetic. A verdict is worked out from the same factors that the page shows, so
// the two can't disagree.
import ./explanations { Explanation }
import ./measures { Measure, Measurement }
import ./objections { Objection, Term, effect }
import ./tale { Tale }
import ./trades { Lore, expert_on }

pub type Source = stated(Measure) | ordinary(Measure) | lore(Lore) | explained(Explanation)

pub data Factor { source: Source, number: Int } where number >= 1

pub data Sum { objection: Objection, times: List<Factor>, over: List<Factor>, limit: List<Factor> }

fn product(factors: [Factor]) -> Int {
  claim result == exact_product(factors)

  first = factors.first() else return 1
  first.number * product(factors[1..])
}

pub spec fn exact_product(factors: [Factor]) -> Int {
  claim result >= 1

  if factors.is_empty() { 1 } else { factors[0].number * exact_product(factors[1..]) }
}

// Listeners drop any fraction, which gives the teller the benefit of it.
pub fn Sum.needed(self) -> Int { product(@times) / product(@over) }

pub fn Sum.has_fraction(self) -> Bool { product(@times) % product(@over) != 0 }

pub fn Sum.available(self) -> Int { product(@limit) }

pub fn Sum.is_conflict(self) -> Bool {
  // Rounding never makes a conflict, and it never hides one of a whole unit or more.
  claim result == (exact_product(@times) >= (exact_product(@limit) + 1) * exact_product(@over))
  claim if result {
    exact_product(@times) > exact_product(@limit) * exact_product(@over)
  }

  @needed() > @available()
}

// Says that a listener is entitled to a factor. It has to be the teller's own number, a fact of the
// listener's trade, or an explanation that the room has accepted.
pub spec fn is_fair(factor: Factor, objection: Objection, tale: Tale) -> Bool {
  match factor.source {
    :stated(measure) => tale.stated(measure) == factor.number
    :ordinary(measure) => tale.stated(measure) is none
      and expert_on(measure) == objection.listener
      and factor.number == measure.least
    :lore(lore) => lore.listener == objection.listener and factor.number == lore.number
    :explained(explanation) => tale.has_accepted(explanation)
      and (effect(explanation, objection) == some(:eases(factor.number))
        or effect(explanation, objection) == some(:backfires(factor.number)))
  }
}

pub spec fn are_fair(factors: [Factor], objection: Objection, tale: Tale) -> Bool {
  every factor in factors { is_fair(factor, objection, tale) }
}

// Says that a sum takes account of an explanation, if that has any bearing on it.
pub spec fn applies(explanation: Explanation, sum: Sum) -> Bool {
  match effect(explanation, sum.objection) {
    some(:eases(number)) => any factor in sum.over {
      factor.source == :explained(explanation) and factor.number == number
    }
    some(:backfires(number)) => any factor in sum.times {
      factor.source == :explained(explanation) and factor.number == number
    }
    none => true
  }
}

// The listener's sum for an objection. There's none until the tale has reached it and the listener
// has every number that it needs.
pub fn reckon(objection: Objection, tale: Tale) -> Sum? {
  claim if result is some(sum) {
    sum.objection == objection
      and are_fair(sum.times, objection, tale)
      and are_fair(sum.over, objection, tale)
      and are_fair(sum.limit, objection, tale)
  }

  claim if result is some(sum) {
    every explanation: Explanation {
      if tale.has_accepted(explanation) { applies(explanation, sum) }
    }
  }

  // Once every size has been stated, no sum goes undone.
  claim if (every measure: Measure { tale.stated(measure) is not none }) { result is not none }

  if tale.stated(objection.chapter) is none { return none }
  formula = objection.formula()
  var times = try look_up_all(formula.times, objection, tale)
  var over = try look_up_all(formula.over, objection, tale)
  limit = try look_up_all(formula.limit, objection, tale)
  for explanation in Explanation.all {
    if not tale.has_accepted(explanation) { continue }
    match effect(explanation, objection) {
      some(:eases(number)) => over.push(Factor { source: :explained(explanation), number })
      some(:backfires(number)) => times.push(Factor { source: :explained(explanation), number })
      none => {}
    }
  }

  Sum { objection, times, over, limit }
}

fn look_up_all(terms: [Term], objection: Objection, tale: Tale) -> List<Factor>? {
  claim if result is some(factors) { are_fair(factors, objection, tale) }
  claim (result is none) == any term in terms { look_up(term, objection, tale) is none }

  var factors = List<Factor>()
  for term in terms { factors.push(try look_up(term, objection, tale)) }

  factors
}

// This is none if the number is one that the listener has no way to know.
fn look_up(term: Term, objection: Objection, tale: Tale) -> Factor? {
  match term {
    :size(measure) if tale.stated(measure) is some(number) => Factor {
      source: :stated(measure),
      number,
    }
    :size(measure) if expert_on(measure) == objection.listener => Factor {
      source: :ordinary(measure),
      number: measure.least,
    }
    :lore(lore) if lore.listener == objection.listener => Factor {
      source: :lore(lore),
      number: lore.number,
    }
    else => none
  }
}

// The sum for an objection, if it shows a conflict.
pub fn conflict(objection: Objection, tale: Tale) -> Sum? {
  sum = try reckon(objection, tale)
  if sum.is_conflict() { sum } else { none }
}

// The smallest and largest sizes for one measure at which an objection would be dropped, if there
// are any. Each sum only rises or only falls with a measure, so every size between them will do
// too.
pub fn settling_sizes(objection: Objection, measure: Measure, tale: Tale) -> (Int, Int)? {
  var found: (Int, Int)? = none
  for size in measure.least..=measure.most {
    if conflict(objection, tale.after(:state(Measurement { measure, size }))) is none {
      found = (found?.0 else size, size)
    }
  }

  found
}

// The challenge that the teller has to answer now.
pub fn challenge(tale: Tale) -> Sum? {
  claim if result is some(sum) { sum.is_conflict() and reckon(sum.objection, tale) == sum }
  claim (result is none) == every objection: Objection { conflict(objection, tale) is none }

  for objection in Objection.all {
    if conflict(objection, tale) is some(sum) { return sum }
  }

  none
}

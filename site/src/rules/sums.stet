// A listener's arithmetic. A verdict is worked out from the same factors that the page shows, so
// the two can't disagree.
import ./explanations { Explanation }
import ./fairness { applies, are_fair, backfiring, easing, factors_for, is_due, knows }
import ./measures { Measure, Measurement }
import ./objections { Objection, Term, effect }
import ./tale { Tale }
import ./trades { Lore, expert_on }

pub type Source =
  | stated(Measure)
  | inherited(Measure)
  | ordinary(Measure)
  | lore(Lore)
  | explained(Explanation)

pub data Factor { source: Source, number: Int } where number >= 1

pub data Sum { objection: Objection, times: List<Factor>, over: List<Factor>, limit: List<Factor> }

fn product(factors: [Factor]) -> Int {
  claim result == exact_product(factors)

  first = factors.first() else return 1
  first.number * product(factors[1..])
}

pub spec fn exact_product(factors: [Factor]) -> Int {
  claim result >= 1

  if factors.is_empty() { 1 } else { factors[0].number * exact_product(factors[1..]) }
}

// Listeners drop any fraction, which gives the teller the benefit of it.
pub fn Sum.needed(self) -> Int {
  claim result * exact_product(@over) <= exact_product(@times) < (result + 1) * exact_product(@over)

  product(@times) / product(@over)
}

pub fn Sum.has_fraction(self) -> Bool {
  claim result == (@needed() * exact_product(@over) != exact_product(@times))

  product(@times) % product(@over) != 0
}

pub fn Sum.available(self) -> Int {
  claim result == exact_product(@limit)

  product(@limit)
}

pub fn Sum.is_conflict(self) -> Bool {
  // Rounding never makes a conflict, and it never hides one of a whole unit or more.
  claim result == (exact_product(@times) >= (exact_product(@limit) + 1) * exact_product(@over))
  claim if result {
    exact_product(@times) > exact_product(@limit) * exact_product(@over)
  }

  @needed() > @available()
}

// The listener's sum for an objection. There's none until the tale has reached it and the listener
// has every number that it needs.
pub fn reckon(objection: Objection, tale: Tale) -> Sum? {
  claim if result is some(sum) {
    sum.objection == objection
      and are_fair(sum.times, objection, tale)
      and are_fair(sum.over, objection, tale)
      and are_fair(sum.limit, objection, tale)
  }

  claim if result is some(sum) {
    every explanation: Explanation {
      if tale.has_accepted(explanation) { applies(explanation, sum) }
    }
  }

  // It has each term of the formula and each explanation that bears on it, once, and nothing else.
  spec terms = objection.formula()
  spec backfires = Explanation.all.filter_map(it => backfiring(it, objection, tale))
  spec eases = Explanation.all.filter_map(it => easing(it, objection, tale))
  claim if result is some(sum) {
    sum.times == factors_for(terms.times, tale) + backfires
      and sum.over == factors_for(terms.over, tale) + eases
      and sum.limit == factors_for(terms.limit, tale)
  }

  // A listener never skips a sum that they have the numbers for, or starts on one early.
  claim (result is not none) == is_due(objection, tale)

  // Once every size has been stated or inherited, no sum goes undone.
  claim if (every measure: Measure { tale.held(measure) is not none }) { result is not none }

  if tale.stated(objection.chapter) is none { return none }
  formula = objection.formula()
  var times = try look_up_all(formula.times, objection, tale)
  var over = try look_up_all(formula.over, objection, tale)
  limit = try look_up_all(formula.limit, objection, tale)
  for at, explanation in Explanation.all {
    invariant times
      == factors_for(formula.times, tale)
        + Explanation.all[..at].filter_map(it => backfiring(it, objection, tale))
    invariant over
      == factors_for(formula.over, tale)
        + Explanation.all[..at].filter_map(it => easing(it, objection, tale))
    invariant are_fair(times, objection, tale) and are_fair(over, objection, tale)

    if not tale.has_accepted(explanation) { continue }
    match effect(explanation, objection) {
      some(:eases(number)) => over.push(Factor { source: :explained(explanation), number })
      some(:backfires(number)) => times.push(Factor { source: :explained(explanation), number })
      none => {}
    }
  }

  Sum { objection, times, over, limit }
}

fn look_up_all(terms: [Term], objection: Objection, tale: Tale) -> List<Factor>? {
  claim if result is some(factors) { are_fair(factors, objection, tale) }
  claim if result is some(factors) { factors == factors_for(terms, tale) }
  claim (result is not none) == every term in terms { knows(objection.listener, term, tale) }

  var factors = List<Factor>()
  for term in terms { factors.push(try look_up(term, objection, tale)) }

  factors
}

// This is none if the number is one that the listener has no way to know.
fn look_up(term: Term, objection: Objection, tale: Tale) -> Factor? {
  match term {
    :size(measure) if tale.stated(measure) is some(number) => Factor {
      source: :stated(measure),
      number,
    }
    :size(measure) if tale.inherited(measure) is some(number) => Factor {
      source: :inherited(measure),
      number,
    }
    :size(measure) if expert_on(measure) == objection.listener => Factor {
      source: :ordinary(measure),
      number: measure.least,
    }
    :lore(lore) if lore.listener == objection.listener => Factor {
      source: :lore(lore),
      number: lore.number,
    }
    else => none
  }
}

// The sum for an objection, if it shows a conflict.
pub fn conflict(objection: Objection, tale: Tale) -> Sum? {
  claim (result is not none) == (reckon(objection, tale) is some(sum) and sum.is_conflict())
  claim result is none or result == reckon(objection, tale)

  sum = try reckon(objection, tale)
  if sum.is_conflict() { sum } else { none }
}

// The smallest and largest sizes for one measure at which an objection would be dropped, if there
// are any. Each sum only rises or only falls with a measure, so every size between them will do
// too.
pub fn settling_sizes(objection: Objection, measure: Measure, tale: Tale) -> (Int, Int)? {
  var found: (Int, Int)? = none
  for size in measure.least..=measure.most {
    if conflict(objection, tale.after(:state(Measurement { measure, size }))) is none {
      found = (found?.0 else size, size)
    }
  }

  found
}

// The challenge that the teller has to answer now.
pub fn challenge(tale: Tale) -> Sum? {
  claim if result is some(sum) { sum.is_conflict() and reckon(sum.objection, tale) == sum }
  claim (result is none) == every objection: Objection { conflict(objection, tale) is none }

  for objection in Objection.all {
    if conflict(objection, tale) is some(sum) { return sum }
  }

  none
}

// Whether anybody has objected at any point in the tale.
pub fn has_been_challenged(tale: Tale) -> Bool {
  for count in 1..=tale.moves.size {
    if challenge(tale.rewound(count)) is not none { return true }
  }

  false
}

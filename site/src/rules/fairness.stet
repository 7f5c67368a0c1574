// What makes a listener's sum fair. None of this runs: it's what the claims in sums.stet hold the
// code to, so keep the two apart even where they look alike.
import ./explanations { Explanation }
import ./measures { Measure, boasts }
import ./objections { Objection, Term, effect }
import ./sums { Factor, Sum, conflict, exact_product, reckon }
import ./tale { Tale }
import ./trades { Listener, expert_on }

// Says that a listener is entitled to a factor. It has to be the teller's own number, this year's
// or last, a fact of the listener's trade, or an explanation that the room has accepted.
pub spec fn is_fair(factor: Factor, objection: Objection, tale: Tale) -> Bool {
  match factor.source {
    :stated(measure) => tale.stated(measure) == factor.number
    :inherited(measure) => tale.stated(measure) is none and tale.inherited(measure) == factor.number
    :ordinary(measure) => tale.stated(measure) is none
      and tale.inherited(measure) is none
      and expert_on(measure) == objection.listener
      and factor.number == measure.least
    :lore(lore) => lore.listener == objection.listener and factor.number == lore.number
    :explained(explanation) => tale.has_accepted(explanation)
      and (effect(explanation, objection) == some(:eases(factor.number))
        or effect(explanation, objection) == some(:backfires(factor.number)))
  }
}

pub spec fn are_fair(factors: [Factor], objection: Objection, tale: Tale) -> Bool {
  every factor in factors { is_fair(factor, objection, tale) }
}

// Says that a sum takes account of an explanation, if that has any bearing on it.
pub spec fn applies(explanation: Explanation, sum: Sum) -> Bool {
  match effect(explanation, sum.objection) {
    some(:eases(number)) => any factor in sum.over {
      factor.source == :explained(explanation) and factor.number == number
    }
    some(:backfires(number)) => any factor in sum.times {
      factor.source == :explained(explanation) and factor.number == number
    }
    none => true
  }
}

// Says that a listener has a number for a term, because they've heard it or it's of their trade.
pub spec fn knows(listener: Listener, term: Term, tale: Tale) -> Bool {
  match term {
    :size(measure) => tale.stated(measure) is not none
      or tale.inherited(measure) is not none
      or expert_on(measure) == listener
    :lore(lore) => lore.listener == listener
  }
}

// Says that the tale has reached an objection, and that its listener has every number for it.
pub spec fn is_due(objection: Objection, tale: Tale) -> Bool {
  formula = objection.formula()
  tale.stated(objection.chapter) is not none
    and (every term in formula.times { knows(objection.listener, term, tale) })
    and (every term in formula.over { knows(objection.listener, term, tale) })
    and (every term in formula.limit { knows(objection.listener, term, tale) })
}

// The factor that a term of a formula stands for.
spec fn factor_for(term: Term, tale: Tale) -> Factor {
  match term {
    :size(measure) if tale.stated(measure) is some(number) => Factor {
      source: :stated(measure),
      number,
    }
    :size(measure) if tale.inherited(measure) is some(number) => Factor {
      source: :inherited(measure),
      number,
    }
    :size(measure) => Factor { source: :ordinary(measure), number: measure.least }
    :lore(lore) => Factor { source: :lore(lore), number: lore.number }
  }
}

pub spec fn factors_for(terms: [Term], tale: Tale) -> [Factor] {
  terms.map(term => factor_for(term, tale))
}

// The factor by which an explanation divides a sum, if it has been accepted and does.
pub spec fn easing(explanation: Explanation, objection: Objection, tale: Tale) -> Factor? {
  if tale.has_accepted(explanation) and effect(explanation, objection) is some(:eases(number)) {
    Factor { source: :explained(explanation), number }
  } else {
    none
  }
}

// The factor by which an explanation multiplies a sum, if it has been accepted and does.
pub spec fn backfiring(explanation: Explanation, objection: Objection, tale: Tale) -> Factor? {
  if tale.has_accepted(explanation) and effect(explanation, objection) is some(:backfires(number)) {
    Factor { source: :explained(explanation), number }
  } else {
    none
  }
}

// No formula asks for something that its listener could never know. Once the tale has reached a
// sum, it's done, however few props have been stated. Just two wait, for a prop of another's trade,
// and they don't if it was inherited.
pub proof fn only_two_sums_wait(objection: Objection, tale: Tale) {
  require every told in boasts {
    Int(told) > Int(objection.chapter) or tale.stated(told) is not none
  }

  claim (reckon(objection, tale) is none) == match objection {
    :rings => tale.held(:pine) is none
    :fodder => tale.held(:ox) is none
    else => false
  }
}

// A stretched prop isn't let off until some later chapter. Any sum that a stretch makes worse has
// been reached already, unless it's waiting for a boast that it needs.
pub proof fn a_stretch_is_checked_at_once(answered: Objection, other: Objection) {
  claim if answered.remedy is some(prop) and other.formula().times.has(:size(prop)) {
    Int(other.chapter) <= Int(answered.chapter) or other.mentions(other.chapter)
  }
}

// Nobody is challenged over ordinary sizes, or over an explanation alone. So each challenge is
// about a number that the teller made bigger, and can take back.
pub proof fn a_conflict_is_the_tellers_doing(objection: Objection, tale: Tale) {
  require every measure: Measure {
    not objection.mentions(measure) or tale.size(measure) == measure.least
  }

  claim conflict(objection, tale) is none

  if reckon(objection, tale) is some(sum) {
    formula = objection.formula()
    backfires = Explanation.all.filter_map(it => backfiring(it, objection, tale))
    eases = Explanation.all.filter_map(it => easing(it, objection, tale))
    products_multiply(factors_for(formula.times, tale), backfires)
    products_multiply(factors_for(formula.over, tale), eases)
    backfires_are_bounded(Explanation.all, objection, tale)
    ordinary_product(formula.times, tale)
    ordinary_product(formula.over, tale)
    ordinary_product(formula.limit, tale)
    ordinary_sizes_leave_room(objection)
    prove exact_product(sum.times)
      <= least_product(formula.times) * worst_backfire(Explanation.all, objection)
    prove exact_product(sum.over) >= least_product(formula.over)
  }
}

// The product of some terms, with every size at its least.
spec fn least_product(terms: [Term]) -> Int {
  claim result >= 1

  match terms.first() {
    some(:size(measure)) => measure.least * least_product(terms[1..])
    some(:lore(lore)) => lore.number * least_product(terms[1..])
    none => 1
  }
}

// What a sum would be multiplied by if all of these had been accepted.
spec fn worst_backfire(explanations: [Explanation], objection: Objection) -> Int {
  claim result >= 1

  first = explanations.first() else return 1
  rest = worst_backfire(explanations[1..], objection)
  if effect(first, objection) is some(:backfires(number)) { number * rest } else { rest }
}

spec fn has_room(objection: Objection) -> Bool {
  formula = objection.formula()
  least_product(formula.times) * worst_backfire(Explanation.all, objection)
    <= least_product(formula.limit) * least_product(formula.over)
}

proof fn ordinary_sizes_leave_room(objection: Objection) {
  claim has_room(objection)

  prove Objection.all.all(it => has_room(it))
}

proof fn products_multiply(left: [Factor], right: [Factor]) {
  claim exact_product(left + right) == exact_product(left) * exact_product(right)

  if not left.is_empty() { products_multiply(left[1..], right) }
}

proof fn ordinary_product(terms: [Term], tale: Tale) {
  require every term in terms {
    if term is :size(measure) { tale.size(measure) == measure.least }
  }

  claim exact_product(factors_for(terms, tale)) == least_product(terms)

  if not terms.is_empty() { ordinary_product(terms[1..], tale) }
}

proof fn backfires_are_bounded(explanations: [Explanation], objection: Objection, tale: Tale) {
  claim exact_product(explanations.filter_map(it => backfiring(it, objection, tale)))
    <= worst_backfire(explanations, objection)

  if not explanations.is_empty() { backfires_are_bounded(explanations[1..], objection, tale) }
}

// What makes a listener's sum fair. None of this runs: it's what the claims in sums.stet hold the
// code to, so keep the two apart even where they look alike.
import ./explanations { Explanation }
import ./measures { boasts }
import ./objections { Objection, Term, effect }
import ./sums { Factor, Sum, reckon }
import ./tale { Tale }
import ./trades { Listener, expert_on }

// Says that a listener is entitled to a factor. It has to be the teller's own number, a fact of the
// listener's trade, or an explanation that the room has accepted.
pub spec fn is_fair(factor: Factor, objection: Objection, tale: Tale) -> Bool {
  match factor.source {
    :stated(measure) => tale.stated(measure) == factor.number
    :ordinary(measure) => tale.stated(measure) is none
      and expert_on(measure) == objection.listener
      and factor.number == measure.least
    :lore(lore) => lore.listener == objection.listener and factor.number == lore.number
    :explained(explanation) => tale.has_accepted(explanation)
      and (effect(explanation, objection) == some(:eases(factor.number))
        or effect(explanation, objection) == some(:backfires(factor.number)))
  }
}

pub spec fn are_fair(factors: [Factor], objection: Objection, tale: Tale) -> Bool {
  every factor in factors { is_fair(factor, objection, tale) }
}

// Says that a sum takes account of an explanation, if that has any bearing on it.
pub spec fn applies(explanation: Explanation, sum: Sum) -> Bool {
  match effect(explanation, sum.objection) {
    some(:eases(number)) => any factor in sum.over {
      factor.source == :explained(explanation) and factor.number == number
    }
    some(:backfires(number)) => any factor in sum.times {
      factor.source == :explained(explanation) and factor.number == number
    }
    none => true
  }
}

// Says that a listener has a number for a term, because they've heard it or it's of their trade.
pub spec fn knows(listener: Listener, term: Term, tale: Tale) -> Bool {
  match term {
    :size(measure) => tale.stated(measure) is not none or expert_on(measure) == listener
    :lore(lore) => lore.listener == listener
  }
}

// Says that the tale has reached an objection, and that its listener has every number for it.
pub spec fn is_due(objection: Objection, tale: Tale) -> Bool {
  formula = objection.formula()
  tale.stated(objection.chapter) is not none
    and (every term in formula.times { knows(objection.listener, term, tale) })
    and (every term in formula.over { knows(objection.listener, term, tale) })
    and (every term in formula.limit { knows(objection.listener, term, tale) })
}

// The factor that a term of a formula stands for.
spec fn factor_for(term: Term, tale: Tale) -> Factor {
  match term {
    :size(measure) if tale.stated(measure) is some(number) => Factor {
      source: :stated(measure),
      number,
    }
    :size(measure) => Factor { source: :ordinary(measure), number: measure.least }
    :lore(lore) => Factor { source: :lore(lore), number: lore.number }
  }
}

pub spec fn factors_for(terms: [Term], tale: Tale) -> [Factor] {
  terms.map(term => factor_for(term, tale))
}

// The factor by which an explanation divides a sum, if it has been accepted and does.
pub spec fn easing(explanation: Explanation, objection: Objection, tale: Tale) -> Factor? {
  if tale.has_accepted(explanation) and effect(explanation, objection) is some(:eases(number)) {
    Factor { source: :explained(explanation), number }
  } else {
    none
  }
}

// The factor by which an explanation multiplies a sum, if it has been accepted and does.
pub spec fn backfiring(explanation: Explanation, objection: Objection, tale: Tale) -> Factor? {
  if tale.has_accepted(explanation) and effect(explanation, objection) is some(:backfires(number)) {
    Factor { source: :explained(explanation), number }
  } else {
    none
  }
}

// No formula asks for something that its listener could never know. Once the tale has reached a
// sum, it's done, however few props have been stated. Just two wait, for a prop of another's trade.
pub proof fn only_two_sums_wait(objection: Objection, tale: Tale) {
  require every told in boasts {
    Int(told) > Int(objection.chapter) or tale.stated(told) is not none
  }

  claim (reckon(objection, tale) is none) == match objection {
    :rings => tale.stated(:pine) is none
    :fodder => tale.stated(:ox) is none
    else => false
  }
}

// Just enough: the smallest exaggerations that answer one challenge after another.
import ./allowed { allows }
import ./measures { Measure, Measurement, boasts }
import ./sums { challenge, conflict }
import ./tale { Tale }

// The sizes that one press would give, in order. There are none if it isn't on offer.
pub fn just_enough(tale: Tale) -> List<Measurement> {
  // Each size is the smallest stretch that settles the challenge that stands when its turn comes.
  claim every at in 0..result.size {
    is_least_answer(tale.after_stating(result[..at]), result[at])
  }

  // It goes on for as long as any stretch would settle the challenge.
  claim every given: Measurement { not is_answer(tale.after_stating(result), given) }

  // It takes nothing back, not even a size that it has just given.
  claim only_stretches(tale, tale.after_stating(result))
  claim every given in result {
    tale.after_stating(result).stated(given.measure) == given.size
  }

  var sizes = List<Measurement>(), told = copy tale
  while least_stretch(told) is some(given) {
    invariant identical(told, tale.after_stating(sizes))
    invariant every at in 0..sizes.size {
      is_least_answer(tale.after_stating(sizes[..at]), sizes[at])
    }

    invariant identical(told.prequel, tale.prequel) and only_stretches(tale, told)
    invariant every it in sizes { told.stated(it.measure) == it.size }

    sizes.push(given)
    told = told.after(:state(given))
  }

  sizes
}

// The smallest size that the challenge's prop could be stretched to, and settle it.
fn least_stretch(tale: Tale) -> Measurement? {
  claim if result is some(given) { is_least_answer(tale, given) }
  claim if result is some(given) {
    not boasts.has(given.measure)
      and tale.stated(given.measure) is none
      and given.size > tale.size(given.measure)
  }

  claim if result is none {
    every given: Measurement { not is_answer(tale, given) }
  }

  objection = (try challenge(tale)).objection
  prop = try objection.remedy

  // A bigger size for a prop that has been stated would take an open retraction.
  if tale.stated(prop) is not none { return none }
  for size in tale.size(prop) + 1..=prop.most {
    invariant every other: Measurement { other.size >= size or not is_answer(tale, other) }

    given = Measurement { measure: prop, size }
    if conflict(objection, tale.after(:state(given))) is none { return given }
  }

  none
}

// Says that the teller could answer the challenge by stretching its prop to this size on the tape,
// and that it would then be dropped.
spec fn is_answer(tale: Tale, given: Measurement) -> Bool {
  challenge(tale) is some(sum)
    and allows(tale, :state(given))
    and conflict(sum.objection, tale.after(:state(given))) is none
}

spec fn is_least_answer(tale: Tale, given: Measurement) -> Bool {
  is_answer(tale, given)
    and every other: Measurement { other.size >= given.size or not is_answer(tale, other) }
}

// Says that no boast and no stated size has changed, and that nothing has shrunk.
spec fn only_stretches(was: Tale, now: Tale) -> Bool {
  every measure: Measure {
    now.stated(measure) == was.stated(measure)
      or (not boasts.has(measure)
        and was.stated(measure) is none
        and now.size(measure) > was.size(measure))
  }
}

// Just enough: the smallest exaggerations that answer one challenge after another.
import ./measures { Measurement }
import ./sums { challenge, conflict }
import ./tale { Tale }

// The sizes that one press would give, in order. There are none if it isn't on offer.
pub fn just_enough(tale: Tale) -> List<Measurement> {
  var sizes = List<Measurement>()
  while least_stretch(tale.after_stating(sizes)) is some(given) { sizes.push(given) }

  sizes
}

// The smallest size that the challenge's prop could be stretched to, and settle it.
fn least_stretch(tale: Tale) -> Measurement? {
  objection = (try challenge(tale)).objection
  prop = try objection.remedy

  // A bigger size for a prop that has been stated would take an open retraction.
  if tale.stated(prop) is not none { return none }
  for size in tale.size(prop) + 1..=prop.most {
    given = Measurement { measure: prop, size }
    if conflict(objection, tale.after(:state(given))) is none { return given }
  }

  none
}

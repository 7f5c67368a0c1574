// Which moves the teller may make, and when a tale may be sworn to.
import ./explanations { Explanation }
import ./measures { Measurement, boasts }
import ./objections { Objection, effect }
import ./sums { challenge, conflict }
import ./tale { Move, Tale }

// The room will swallow only so many new explanations in one tale.
pub fn most_explanations(tale: Tale) -> Int {
  if tale.is_sequel() { 3 } else { 4 }
}

pub fn explanations_left(tale: Tale) -> Int {
  most_explanations(tale) - tale.new_explanations().size
}

// The explanations that would help with an objection, and haven't been used.
pub fn explanations_for(objection: Objection, tale: Tale) -> List<Explanation> {
  Explanation.all.filter(
    it => effect(it, objection) is some(:eases(_)) and not tale.has_accepted(it)
  )
}

pub fn allows(tale: Tale, move: Move) -> Bool {
  spec raised = challenge(tale)?.objection

  // The next boast may be any size on the tape, but it has to wait until a challenge is answered.
  claim if move is :state(given) and boasts.has(given.measure) {
    result == (raised is none and tale.next_boast() == given.measure)
  }

  // A prop may be stretched just when it's the remedy for the challenge, and hasn't been stated in
  // this tale. It has to outgrow its inherited size, or else its ordinary one.
  claim if move is :state(given) and not boasts.has(given.measure) {
    result
      == (raised is some(it)
        and it.remedy == given.measure
        and tale.stated(given.measure) is none
        and given.size > (tale.inherited(given.measure) else given.measure.least))
  }

  // An explanation has to help with the challenge, be new to the run, and be one of this tale's
  // first four, or first three in a sequel.
  claim if move is :explain(explanation) {
    result
      == (raised is some(it)
        and effect(explanation, it) is some(:eases(_))
        and not tale.moves.has(move)
        and not (tale.prequel is some(prequel) and prequel.explanations.has(explanation))
        and tale.moves.count(earlier => earlier is :explain(_))
          < (if tale.prequel is none { 4 } else { 3 }))
  }

  // Only a number that was stated or inherited can be taken back, and only for a different one.
  claim if move is :retract(given) {
    result == (tale.held(given.measure) is not none and tale.held(given.measure) != given.size)
  }

  objection = challenge(tale)?.objection
  match move {
    :state(given) => tale.stated(given.measure) is none and is_called_for(given, objection, tale)
    :retract(given) => tale.held(given.measure) is some(size) and size != given.size
    :explain(explanation) => objection is some(raised)
      and explanations_left(tale) > 0
      and explanations_for(raised, tale).has(explanation)
  }
}

// A challenge calls for its remedy, made bigger than it is. A quiet room calls for the next boast.
fn is_called_for(given: Measurement, objection: Objection?, tale: Tale) -> Bool {
  raised = objection else return tale.next_boast() == given.measure
  raised.remedy == given.measure and given.size > tale.size(given.measure)
}

pub fn is_complete(tale: Tale) -> Bool {
  claim result
    == ((every boast in boasts { tale.stated(boast) is not none })
      and (every objection: Objection { conflict(objection, tale) is none }))

  tale.next_boast() is none and challenge(tale) is none
}

import ./helpers { club_of, retract, small, state, trilogy, whopper }
import ./sums { challenge }

test "the founding record is a tale that could really be told" {
  expect is_complete(club_of([], founding_tale.moves).tale)
}

test "a finished yarn is next year's record, even if it's smaller" {
  var club = club_of([], [state(:fish, 3), state(:snow, 1), state(:road, 1)])
  expect not club.finish() and club.year() == 1908 and club.record().size(:fish) == 9
  expect club.play(state(:board, 2)) and club.finish()
  expect club.year() == 1909 and club.record().size(:fish) == 3 and not club.finish()
  expect club.yarn_of(1907) == founding_tale and club.yarn_of(1908) == club.record()
  expect club.yarn_of(1906) is none and club.yarn_of(1909) is none
}

test "a sequel can be chosen from 1909 on, until the first move, and again after starting over" {
  var club = Club()
  expect not club.choose(:sequel)
  club = club_of([], whopper)
  expect club.finish() and not club.tale.is_sequel()
  expect club.choose(:sequel) and club.tale.size(:ox) == 46 and not club.choose(:sequel)
  expect club.choose(:fresh) and club.tale == Tale {} and club.choose(:sequel)
  expect club.play(state(:fish, 3)) and not club.choose(:fresh) and club.tale.is_sequel()
  club.start_over()
  expect club.tale == Tale {} and club.choose(:sequel)
}

test "just enough is taken whole, and no other list of sizes is taken at all" {
  var club = club_of([], [state(:fish, 22)])
  before = copy club
  listed = just_enough(club.tale)
  bigger = listed[..2] + [Measurement { measure: :pan, size: 23 }]
  others: List<List<Measurement>> = [[], listed[..2], listed.reversed(), bigger]
  for other in others { expect not club.give_just_enough(other) and club == before }

  expect club.give_just_enough(listed)
  expect club
    == club_of([], [state(:fish, 22), state(:boat, 43), state(:pine, 43), state(:pan, 22)])
  expect not club.give_just_enough(listed) and not club.give_just_enough([])
}

// Every move that's worth trying with a number, most of which the rules will refuse.
fn candidates(size: Int) -> List<Move> {
  Measure.all.map(measure => Move.state(Measurement.nearest(measure, size)))
    + Explanation.all.map(explanation => Move.explain(explanation))
}

fn wander(edit club: Club, choices: [(u8, u8)]) {
  for (pick, size) in choices {
    open = candidates(size).filter(move => allows(club.tale, move))
    if not open.is_empty() { expect club.play(open[Int(pick) % open.size]) }
  }
}

fn retract_to_the_end(edit club: Club) {
  while not club.finish() {
    if challenge(club.tale) is some(sum) {
      stretched = sum.objection.measures().first_where(it => club.tale.size(it) > it.least)
      measure = stretched else panic("a challenge has no number to retract")
      expect club.play(retract(measure, measure.least))
    } else {
      boast = club.tale.next_boast() else panic("a complete tale wasn't finished")
      expect club.play(state(boast, boast.least))
    }
  }
}

test "from any tale, retracting the challenged numbers leads to the end" (choices: List<(u8, u8)>) {
  var club = Club()
  wander(edit club, choices)
  expect json.try_decode<Club>(json.encode(club)) == club
  retract_to_the_end(edit club)
}

test "retracting leads to the end of every sequel in a run" (years: List<List<(u8, u8)>>) {
  var club = club_of(each([small], [whopper], trilogy), [], kind: :sequel)
  for choices in years {
    wander(edit club, choices)
    retract_to_the_end(edit club)
    expect club.choose(:sequel)
  }
}

test "the largest props and every explanation can be inherited, and the end still reached" {
  largest = Measure.all.map(it => state(it, it.most)) + Explanation.all.map(it => Move.explain(it))
  var club = Club { tale: Tale { moves: largest }.sequel() }
  retract_to_the_end(edit club)
  expect club.record().part() == 2
}

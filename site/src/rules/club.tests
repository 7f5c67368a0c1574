import ./applause { applause, rank }
import ./helpers { club_of, retract, small, state, trilogy, whopper }

test "the founding record is a tale that could really be told" {
  expect is_complete(club_of([], founding_tale.moves).tale)
}

test "the boasts can't be taken out of order, or while a challenge stands" {
  expect not allows(Tale {}, state(:snow, 5)) and not allows(Tale {}, state(:boat, 50))
  challenged = club_of([], [state(:fish, 20)]).tale
  expect not allows(challenged, state(:snow, 5)) and not allows(challenged, state(:pan, 20))
  expect allows(challenged, state(:boat, 13)) and not allows(challenged, state(:boat, 12))
}

test "a prop that fell short can't be stretched again without a retraction" {
  tale = club_of([], [state(:fish, 20), state(:boat, 13)]).tale
  expect challenge(tale)?.objection == :cargo
  expect not allows(tale, state(:boat, 40)) and allows(tale, retract(:boat, 40))
  expect not allows(tale, retract(:boat, 13)) and not allows(tale, retract(:pan, 9))
}

test "an explanation has to bear on the challenge, and can be given once" {
  expect not allows(club_of([], [state(:fish, 3)]).tale, :explain(:hollow))
  tale = club_of([], [state(:fish, 100), :explain(:hollow)]).tale
  expect allows(tale, :explain(:oily))
  expect not allows(tale, :explain(:hollow)) and not allows(tale, :explain(:bears))
}

test "the room won't take a fifth explanation" {
  tale = club_of(
    [],
    [
      state(:fish, 100), :explain(:hollow), :explain(:oily), state(:boat, 200), :explain(:green),
      state(:pine, 200), :explain(:soil),
    ],
  ).tale
  expect challenge(tale)?.objection == :frying and not allows(tale, :explain(:curled))
}

test "the highest rank can be reached, with a fish as long as the tape" {
  tale = club_of(
    [],
    [
      state(:fish, 100), :explain(:hollow), :explain(:oily), state(:boat, 200), state(:pine, 200),
      :explain(:soil), :explain(:curled), state(:pan, 50), state(:snow, 46), state(:ox, 46),
      state(:barn, 100), state(:road, 12), state(:stack, 192), state(:board, 150),
    ],
  ).tale
  expect is_complete(tale) and rank(applause(tale)) == "Liar Laureate"
}

test "a finished yarn is next year's record, even if it's smaller" {
  var club = club_of([], [state(:fish, 3), state(:snow, 1), state(:road, 1)])
  expect not club.finish() and club.year() == 1908 and club.record().size(:fish) == 9
  expect club.play(state(:board, 2)) and club.finish()
  expect club.year() == 1909 and club.record().size(:fish) == 3 and not club.finish()
  expect club.yarn_of(1907) == founding_tale and club.yarn_of(1908) == club.record()
  expect club.yarn_of(1906) is none and club.yarn_of(1909) is none
}

test "a sequel can be chosen from 1909 on, until the first move, and again after starting over" {
  var club = Club()
  expect not club.choose(:sequel)
  club = club_of([], whopper)
  expect club.finish() and not club.tale.is_sequel()
  expect club.choose(:sequel) and club.tale.size(:ox) == 46 and not club.choose(:sequel)
  expect club.choose(:fresh) and club.tale == Tale {} and club.choose(:sequel)
  expect club.play(state(:fish, 3)) and not club.choose(:fresh) and club.tale.is_sequel()
  club.start_over()
  expect club.tale == Tale {} and club.choose(:sequel)
}

test "an inherited prop grows once, and only when it's the remedy" {
  sequel = club_of([small], [], kind: :sequel).tale
  expect not allows(sequel, state(:pan, 11))
  challenged = sequel.after(state(:fish, 12)).after(state(:boat, 17))
  expect allows(challenged, state(:pan, 11)) and allows(challenged, state(:pan, 100))
  expect not allows(challenged, state(:pan, 10)) and not allows(challenged, state(:pan, 9))
  for first in [state(:pan, 11), retract(:pan, 9)] {
    expect not allows(challenged.after(first), state(:pan, 12))
    expect allows(challenged.after(first), retract(:pan, 10))
  }
}

test "an inherited size can be retracted before the fish, and last year's boasts can't" {
  sequel = club_of([whopper], [], kind: :sequel).tale
  expect allows(sequel, retract(:ox, 5)) and allows(sequel, retract(:ox, 60))
  expect not allows(sequel, retract(:ox, 46))
  expect not allows(sequel, retract(:fish, 9)) and not allows(sequel, retract(:stack, 9))
}

test "a sequel takes three new explanations, and none from earlier in the run" {
  second = club_of([whopper], trilogy[1][..8], kind: :sequel).tale
  expect challenge(second)?.objection == :census and not allows(second, :explain(:bears))
  third = club_of(trilogy[..2], trilogy[2][..3], kind: :sequel).tale
  expect challenge(third)?.objection == :fodder and explanations_left(third) == 3
  expect not allows(third, :explain(:soil)) and not allows(third, :explain(:popcorn))
}

test "just enough is taken whole, and no other list of sizes is taken at all" {
  var club = club_of([], [state(:fish, 22)])
  before = copy club
  listed = just_enough(club.tale)
  bigger = listed[..2] + [Measurement { measure: :pan, size: 23 }]
  others: List<List<Measurement>> = [[], listed[..2], listed.reversed(), bigger]
  for other in others { expect not club.settle(other) and club == before }

  expect club.settle(listed)
  expect club
    == club_of([], [state(:fish, 22), state(:boat, 43), state(:pine, 43), state(:pan, 22)])
  expect not club.settle(listed) and not club.settle([])
}

// Every move that's worth trying with a number, most of which the rules will refuse.
fn candidates(size: Int) -> List<Move> {
  Measure.all.map(measure => Move.state(Measurement.nearest(measure, size)))
    + Explanation.all.map(explanation => Move.explain(explanation))
}

fn wander(edit club: Club, choices: [(u8, u8)]) {
  for (pick, size) in choices {
    open = candidates(size).filter(move => allows(club.tale, move))
    if not open.is_empty() { expect club.play(open[Int(pick) % open.size]) }
  }
}

fn retract_to_the_end(edit club: Club) {
  while not club.finish() {
    if challenge(club.tale) is some(sum) {
      stretched = sum.objection.measures().first_where(it => club.tale.size(it) > it.least)
      measure = stretched else panic("a challenge has no number to retract")
      expect club.play(retract(measure, measure.least))
    } else {
      boast = club.tale.next_boast() else panic("a complete tale wasn't finished")
      expect club.play(state(boast, boast.least))
    }
  }
}

test "from any tale, retracting the challenged numbers leads to the end" (choices: List<(u8, u8)>) {
  var club = Club()
  wander(edit club, choices)
  expect json.try_decode<Club>(json.encode(club)) == club
  retract_to_the_end(edit club)
}

test "retracting leads to the end of every sequel in a run" (years: List<List<(u8, u8)>>) {
  var club = club_of(each([small], [whopper], trilogy), [], kind: :sequel)
  for choices in years {
    wander(edit club, choices)
    retract_to_the_end(edit club)
    expect club.choose(:sequel)
  }
}

test "the largest props and every explanation can be inherited, and the end still reached" {
  largest = Measure.all.map(it => state(it, it.most)) + Explanation.all.map(it => Move.explain(it))
  var club = Club { tale: Tale { moves: largest }.sequel() }
  retract_to_the_end(edit club)
  expect club.record().part() == 2
}

import ./helpers { sample, state, tale_of }
import ./measures { boasts }
import ./tale { Move }

// What a sum needs and what it has.
fn totals(objection: Objection, moves: [Move]) -> (Int, Int)? {
  sum = try reckon(objection, tale_of(moves))
  (sum.needed(), sum.available())
}

test "each sum agrees with one done by hand" {
  expect totals(:cargo, sample) == (4630, 7500)
  expect totals(:keel, sample) == (50, 60)
  expect totals(:rings, sample) == (120, 200)
  expect totals(:frying, sample) == (21, 23)
  expect totals(:lard, sample) == (264, 320)
  expect totals(:hauling, sample) == (4630, 6760)
  expect totals(:wading, sample) == (7, 13)
  expect totals(:roof, sample) == (70, 95)
  expect totals(:posts, sample) == (38, 60)
  expect totals(:daylight, sample) == (236, 480)
  expect totals(:fodder, sample) == (1430, 1550)
  expect totals(:toppling, sample) == (31, 92)
  expect totals(:helpings, sample) == (180, 1323)
  expect totals(:census, sample) == (90, 150)
}

test "an exact fit isn't a conflict, and one foot more is" {
  expect conflict(:frying, tale_of([state(:fish, 9), state(:pan, 9)])) is none
  expect conflict(:frying, tale_of([state(:fish, 10), state(:pan, 9)])) is not none
}

test "a fraction goes in the teller's favor" {
  curled = [state(:fish, 7), Move.explain(:curled)]
  expect totals(:frying, curled) == (3, 3) and conflict(:frying, tale_of(curled)) is none
}

test "nobody asks about a chapter that hasn't been told" {
  expect totals(:hauling, [state(:fish, 20)]) is none
  expect totals(:hauling, [state(:fish, 20), state(:snow, 1)]) == (4000, 1000)
}

test "the carpenter goes by an ordinary pine until he's told of another" {
  moves = [state(:fish, 3), state(:snow, 12), state(:ox, 12), state(:barn, 24)]
  expect challenge(tale_of(moves))?.objection == :posts and totals(:posts, moves) == (48, 40)
}

test "the cook doesn't guess at an ox, which isn't her trade" {
  moves = [state(:fish, 3), state(:snow, 1), state(:road, 30)]
  expect totals(:fodder, moves) is none
  expect totals(:fodder, moves + [state(:ox, 6)]) == (1800, 100)
}

test "an explanation helps later listeners too, and can backfire" {
  hollow = sample + [Move.explain(:hollow)]
  expect totals(:cargo, hollow) == (1543, 7500) and totals(:hauling, hollow) == (1543, 6760)
  expect totals(:helpings, hollow) == (540, 1323)
  expect totals(:frying, hollow) == (21, 23)
  expect totals(:hauling, hollow + [:explain(:curled), :explain(:popcorn)]) == (1543, 6760)
}

test "the first conflict is the one that's raised" {
  expect challenge(tale_of([state(:fish, 3)])) is none
  expect challenge(tale_of([state(:fish, 9)]))?.objection == :frying
  expect challenge(tale_of([state(:fish, 10)]))?.objection == :cargo
}

// This is why a teller can always get out of trouble by retracting, though an explanation can't be
// taken back. It also shows that ordinary sizes alone never make a conflict.
test "the smallest tale stands up, whatever has been explained" {
  smallest = Measure.all.map(measure => state(measure, measure.least))
  for objection in Objection.all {
    backfires = Explanation.all.filter(it => effect(it, objection) is some(:backfires(_)))
    tale = tale_of(smallest + backfires.map(it => Move.explain(it)))
    sum = reckon(objection, tale) else panic("every size has been stated")
    expect not sum.is_conflict()
  }
}

test "the largest tale can be worked out, with every explanation" {
  largest = Measure.all.map(measure => state(measure, measure.most))
  moves = largest + Explanation.all.map(it => Move.explain(it))
  expect totals(:hauling, moves) == (55_555, 144_000)
  expect Objection.all.all(objection => totals(objection, moves) is not none)
}

test "a bigger remedy never makes its sum worse" (sizes: List<Measurement>, objection: Objection) {
  remedy = objection.remedy else return
  moves = sample + sizes.map(it => Move.state(it))
  (needed, available) = totals(objection, moves) else panic("every size has been stated")
  (now_needed, now_available) =
    totals(objection, moves + [state(remedy, remedy.most)]) else panic("every size has been stated")
  expect objection.mentions(remedy) and not boasts.has(remedy)
  expect now_needed <= needed and now_available >= available
}

test "every objection has an explanation that eases it" {
  for objection in Objection.all {
    expect Explanation.all.any(it => effect(it, objection) is some(:eases(_)))
  }
}

test "the sizes that would settle an objection are a range, if there are any" {
  tale = tale_of([state(:fish, 20)])
  expect settling_sizes(:cargo, :boat, tale) == (37, 250)
  expect settling_sizes(:cargo, :fish, tale) == (3, 9)
  expect settling_sizes(:cargo, :boat, tale_of([state(:fish, 100)])) is none
}

test "a size settles an objection just when it's within its settling sizes" (
  sizes: List<Measurement>,
  objection: Objection,
  given: Measurement,
) {
  tale = tale_of(sample + sizes.map(it => Move.state(it)))
  is_within = settling_sizes(objection, given.measure, tale) is some((low, high))
    and low <= given.size <= high
  expect is_within == (conflict(objection, tale.after(:state(given))) is none)
}

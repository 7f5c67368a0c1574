import ../rules/helpers { retract, sample, state, tale_of }
import ../rules/objections { effect }
import ../rules/sums { reckon }

// The figures in a listener's question about the sample tale, in order.
fn quoted(objection: Objection) -> List<Int> {
  tale = tale_of(sample)
  sum = reckon(objection, tale) else panic("every size has been stated")
  words = question(sum, tale).replace(",", "").replace(".", "")
  words.words().list().filter_map(word => word.to_int())
}

test "each question quotes the right figures" {
  expect quoted(:cargo) == [4630, 50, 7500]
  expect quoted(:keel) == [50, 60]
  expect quoted(:rings) == [60, 120, 200]
  expect quoted(:frying) == [21, 23]
  expect quoted(:lard) == [264, 23, 320]
  expect quoted(:hauling) == [4630, 13, 6760]
  expect quoted(:wading) == [13, 7]
  expect quoted(:roof) == [7, 70, 95]
  expect quoted(:posts) == [19, 38, 60]
  expect quoted(:daylight) == [11, 7, 236, 480]
  expect quoted(:fodder) == [13, 11, 1430, 1550]
  expect quoted(:toppling) == [23, 92, 31]
  expect quoted(:helpings) == [180, 1323, 21]
  expect quoted(:census) == [90, 150]
}

test "every explanation that can backfire has a reminder of its own" {
  for explanation in Explanation.all {
    can_backfire = Objection.all.any(it => effect(explanation, it) is some(:backfires(_)))
    expect can_backfire == (reminder(explanation) != reminder(:oily))
  }
}

test "a listener concedes only when the last move settled their objection" {
  expect just_settled(Tale {}) is none and just_settled(tale_of([state(:fish, 20)])) is none
  expect just_settled(tale_of([state(:fish, 20), retract(:fish, 10)])) is none
  expect just_settled(tale_of([state(:fish, 20), retract(:fish, 9)])) == :cargo
}

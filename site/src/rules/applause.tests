import ./helpers { retract, state, tale_of }

test "applause counts each foot above the ordinary, each explanation and each retraction" {
  expect applause(Tale {}) == 0
  moves = [state(:fish, 20), state(:boat, 40), Move.explain(:curled)]
  expect applause(tale_of(moves)) == 17 * 15 + 28 + 40
  expect applause(tale_of(moves + [retract(:fish, 10)])) == 7 * 15 + 28 + 40 - 60
}

test "each measure is cheered at its own rate" {
  expect Measure.all.map(it => applause(tale_of([state(it, it.least + 10)])))
    == [150, 100, 200, 10, 10, 10, 20, 30, 10, 10]
}

test "the ranks meet at their edges" {
  expect rank(-60) == "Honest to a Fault" and rank(299) == "Honest to a Fault"
  expect rank(300) == "Promising Fibber" and rank(2700) == "Liar Laureate"
}

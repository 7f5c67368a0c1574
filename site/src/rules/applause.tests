import ./helpers { retract, state, tale_of }

test "applause counts each foot above the ordinary, each explanation and each retraction" {
  expect applause(Tale {}) == 0
  moves = [state(:fish, 20), state(:boat, 40), Move.explain(:curled)]
  expect applause(tale_of(moves)) == 17 * 15 + 28 + 40
  expect applause(tale_of(moves + [retract(:fish, 10)])) == 7 * 15 + 28 + 40 - 60
}

test "the ranks meet at their edges" {
  expect rank(-60) == "Honest to a Fault" and rank(299) == "Honest to a Fault"
  expect rank(300) == "Promising Fibber" and rank(2700) == "Liar Laureate"
}

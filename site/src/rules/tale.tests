import ./helpers { retract, state, tale_of }

test "a thing is its ordinary size until the teller says otherwise" {
  tale = tale_of([state(:fish, 20), state(:pan, 21)])
  expect tale.stated(:boat) is none and tale.size(:boat) == 12
  expect tale.stated(:fish) == 20 and tale.size(:pan) == 21
}

test "a retraction replaces one measurement, and the first stays in the tale" {
  tale = tale_of([state(:fish, 20), state(:boat, 50), retract(:fish, 9)])
  expect tale.size(:fish) == 9 and tale.size(:boat) == 50
  expect tale.rewound(2).size(:fish) == 20
}

test "the boasts come in order" {
  expect Tale {}.next_boast() == :fish
  expect tale_of([state(:fish, 5), state(:boat, 20)]).next_boast() == :snow
  told = tale_of([state(:fish, 5), state(:snow, 2), state(:road, 1), state(:board, 9)])
  expect told.next_boast() is none
}

test "explanations are listed as they were given" {
  tale = tale_of([:explain(:oily), state(:fish, 5), :explain(:hollow)])
  expect tale.explanations() == [:oily, :hollow]
  expect tale.has_accepted(:hollow) and not tale.has_accepted(:curled)
}

import ./helpers { retract, state, tale_of, whopper }

test "a thing is its ordinary size until the teller says otherwise" {
  tale = tale_of([state(:fish, 20), state(:pan, 21)])
  expect tale.stated(:boat) is none and tale.size(:boat) == 12
  expect tale.stated(:fish) == 20 and tale.size(:pan) == 21
}

test "a retraction replaces one measurement, and the first stays in the tale" {
  tale = tale_of([state(:fish, 20), state(:boat, 50), retract(:fish, 9)])
  expect tale.size(:fish) == 9 and tale.size(:boat) == 50
  expect tale.rewound(2).size(:fish) == 20
}

test "the boasts come in order" {
  expect Tale {}.next_boast() == :fish
  expect tale_of([state(:fish, 5), state(:boat, 20)]).next_boast() == :snow
  told = tale_of([state(:fish, 5), state(:snow, 2), state(:road, 1), state(:board, 9)])
  expect told.next_boast() is none
}

test "explanations are listed as they were given" {
  tale = tale_of([:explain(:oily), state(:fish, 5), :explain(:hollow)])
  expect tale.explanations() == [:oily, :hollow]
  expect tale.has_accepted(:hollow) and not tale.has_accepted(:curled)
}

test "a sequel inherits five props and the explanations, but no boast and no flapjacks" {
  sequel = tale_of(whopper).sequel()
  expect Measure.all.map(it => sequel.held(it))
    == [none, none, none, none, 200, 200, 50, 46, 100, none]
  expect sequel.explanations() == [:hollow, :oily, :soil, :curled]
  expect sequel.part() == 2 and sequel.last_year(:road) == 12 and sequel.next_boast() == :fish
}

test "a prop is handed on at its final size, whether that was stated or inherited" {
  first = tale_of([state(:boat, 20), state(:pan, 10), state(:ox, 9), :explain(:oily)])
  second = first.sequel().after(state(:pan, 11)).after(retract(:ox, 5)).after(:explain(:curled))
  expect second.inherited(:pan) == 10 and second.size(:pan) == 11
  expect second.rewound(0) == first.sequel()
  third = second.sequel()
  expect heirlooms.map(it => third.inherited(it)) == [20, none, 11, 5, none]
  expect third.explanations() == [:oily, :curled] and third.part() == 3
}

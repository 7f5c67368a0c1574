import ./helpers { club_of, retract, small, state, trilogy, whopper }

test "the boasts can't be taken out of order, or while a challenge stands" {
  expect not allows(Tale {}, state(:snow, 5)) and not allows(Tale {}, state(:boat, 50))
  challenged = club_of([], [state(:fish, 20)]).tale
  expect not allows(challenged, state(:snow, 5)) and not allows(challenged, state(:pan, 20))
  expect allows(challenged, state(:boat, 13)) and not allows(challenged, state(:boat, 12))
}

test "a prop that fell short can't be stretched again without a retraction" {
  tale = club_of([], [state(:fish, 20), state(:boat, 13)]).tale
  expect challenge(tale)?.objection == :cargo
  expect not allows(tale, state(:boat, 40)) and allows(tale, retract(:boat, 40))
  expect not allows(tale, retract(:boat, 13)) and not allows(tale, retract(:pan, 9))
}

test "an explanation has to bear on the challenge, and can be given once" {
  expect not allows(club_of([], [state(:fish, 3)]).tale, :explain(:hollow))
  tale = club_of([], [state(:fish, 100), :explain(:hollow)]).tale
  expect allows(tale, :explain(:oily))
  expect not allows(tale, :explain(:hollow)) and not allows(tale, :explain(:bears))
}

test "the room won't take a fifth explanation" {
  tale = club_of(
    [],
    [
      state(:fish, 100), :explain(:hollow), :explain(:oily), state(:boat, 200), :explain(:green),
      state(:pine, 200), :explain(:soil),
    ],
  ).tale
  expect challenge(tale)?.objection == :frying and not allows(tale, :explain(:curled))
}

test "an inherited prop grows once, and only when it's the remedy" {
  sequel = club_of([small], [], kind: :sequel).tale
  expect not allows(sequel, state(:pan, 11))
  challenged = sequel.after(state(:fish, 12)).after(state(:boat, 17))
  expect allows(challenged, state(:pan, 11)) and allows(challenged, state(:pan, 100))
  expect not allows(challenged, state(:pan, 10)) and not allows(challenged, state(:pan, 9))
  for first in [state(:pan, 11), retract(:pan, 9)] {
    expect not allows(challenged.after(first), state(:pan, 12))
    expect allows(challenged.after(first), retract(:pan, 10))
  }
}

test "an inherited size can be retracted before the fish, and last year's boasts can't" {
  sequel = club_of([whopper], [], kind: :sequel).tale
  expect allows(sequel, retract(:ox, 5)) and allows(sequel, retract(:ox, 60))
  expect not allows(sequel, retract(:ox, 46))
  expect not allows(sequel, retract(:fish, 9)) and not allows(sequel, retract(:stack, 9))
}

test "a sequel takes three new explanations, and none from earlier in the run" {
  second = club_of([whopper], trilogy[1][..8], kind: :sequel).tale
  expect challenge(second)?.objection == :census and not allows(second, :explain(:bears))
  third = club_of(trilogy[..2], trilogy[2][..3], kind: :sequel).tale
  expect challenge(third)?.objection == :fodder and explanations_left(third) == 3
  expect not allows(third, :explain(:soil)) and not allows(third, :explain(:popcorn))
}

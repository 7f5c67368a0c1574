import ./helpers { random_game, retract, sequel_to, small, state, tale_of, whopper }
import ./sums { settling_sizes }
import ./tale { Move }

fn listed(tale: Tale) -> List<Move> { just_enough(tale).map(it => Move.state(it)) }

test "Just enough answers one listener after another, until nobody objects" {
  tale = tale_of([state(:fish, 22)])
  expect listed(tale) == [state(:boat, 43), state(:pine, 43), state(:pan, 22)]
  expect challenge(tale.after_stating(just_enough(tale))) is none
}

test "Just enough has nothing to give while nobody objects" {
  expect listed(Tale {}).is_empty() and listed(tale_of(small)).is_empty()
}

test "Just enough stops at a local fact, and doesn't go on to the objections behind it" {
  tale = tale_of([state(:fish, 100), :explain(:hollow)])
  expect listed(tale) == [state(:boat, 236), state(:pine, 236)]
  expect challenge(tale.after_stating(just_enough(tale)))?.objection == :rings
}

test "Just enough stops where no size on the tape would do" {
  expect listed(tale_of([state(:fish, 100)])).is_empty()

  // A 54 ft ox gets home by dark, but would eat 432 ft of flapjacks.
  tale = tale_of([state(:fish, 3), state(:snow, 8), :explain(:snowshoes), state(:road, 40)])
  expect listed(tale) == [state(:ox, 54)]
  expect challenge(tale.after_stating(just_enough(tale)))?.objection == :fodder
}

test "Just enough doesn't change a prop that fell short, or one that was retracted" {
  expect listed(tale_of([state(:fish, 20), state(:boat, 30)])).is_empty()
  expect listed(sequel_to(small, [retract(:pan, 4), state(:fish, 8)])).is_empty()
}

test "Just enough stops at a prop that the same press has given a size" {
  tale = tale_of([
    state(:fish, 22), state(:boat, 43), state(:pine, 43), state(:pan, 22), state(:snow, 20),
  ])
  expect listed(tale) == [state(:ox, 12)]
  expect challenge(tale.after_stating(just_enough(tale)))?.objection == :wading
}

test "Just enough grows inherited props, as far as their tapes' ends" {
  expect listed(sequel_to(small, [state(:fish, 11)])) == [state(:boat, 15), state(:pan, 11)]
  expect listed(sequel_to(whopper, [state(:fish, 100), state(:snow, 60)]))
    == [state(:ox, 60), state(:barn, 120), state(:pine, 240)]
}

// The slow way: pick Stretch, read the hint, say its first number, and do it all again.
fn pulled_by_hand(take tale: Tale) -> List<Move> {
  var moves = List<Move>()
  while challenge(tale) is some(sum) and sum.objection.remedy is some(prop) {
    (low, _) = settling_sizes(sum.objection, prop, tale) else break
    if not allows(tale, state(prop, low)) { break }
    moves.push(state(prop, low))
    tale = tale.after(state(prop, low))
  }

  moves
}

test "at every point of a game, Just enough gives what the hints would" (seed: u16) {
  set_time_limit(120s)
  start = each(Tale {}, sequel_to(small, []), sequel_to(whopper, []))
  game = Tale { ..start, moves: random_game(seed, start: start) }
  for count in 0..=game.moves.size {
    expect listed(game.rewound(count)) == pulled_by_hand(game.rewound(count))
  }
}

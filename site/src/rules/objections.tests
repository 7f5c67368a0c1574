// The claims take the tables as given, so these tests hold the tables to a plain model. The model
// spells out each number again, and must not read the tables or call the real arithmetic.
import ./helpers { sample, sequel_to, state, tale_of }
import ./sums { challenge, reckon }
import ./tale { Move, Tale }

type Sizes = Map<Measure, Int>

// Who raises each objection, after which boast, and what they'd let the teller stretch.
const cast: List<(Objection, Listener, Measure, Measure?)> = [
  (:cargo, :carpenter, :fish, :boat), (:keel, :carpenter, :fish, :pine),
  (:rings, :teacher, :fish, none), (:frying, :cook, :fish, :pan), (:lard, :cook, :fish, none),
  (:hauling, :teacher, :snow, :ox), (:wading, :teacher, :snow, :ox),
  (:roof, :carpenter, :snow, :barn), (:posts, :carpenter, :snow, :pine),
  (:daylight, :teacher, :road, :ox), (:fodder, :cook, :road, :stack),
  (:toppling, :cook, :road, :pan), (:helpings, :cook, :board, none),
  (:census, :teacher, :board, none),
]

// What a sum needs, as a numerator and a denominator, and what it has. Where a listener would have
// to guess at a size, there's no sum.
fn plain_sum(objection: Objection, sizes: Sizes) -> (Int, Int, Int)? {
  (fish, snow, road, board) =
    (sizes.get(:fish), sizes.get(:snow), sizes.get(:road), sizes.get(:board))
  (boat, pine, barn) =
    (sizes.get(:boat) else 12, sizes.get(:pine) else 40, sizes.get(:barn) else 16)
  (pan, stack, ox) = (sizes.get(:pan) else 3, sizes.get(:stack) else 2, sizes.get(:ox) else 5)
  match objection {
    :cargo => ((try fish).pow(3), 2, 3 * boat * boat)
    :keel => (boat, 1, pine)
    :rings => (2 * (try sizes.get(:pine)), 1, 200)
    :frying => (try fish, 1, pan)
    :lard => (pan * pan, 2, 320)
    :hauling => ((try fish).pow(3), 2, 40 * ox * ox)
    :wading => (try snow, 1, ox)
    :roof => (10 * (try snow), 1, 5 * barn)
    :posts => (2 * barn, 1, pine)
    :daylight => (40 * (try road) * (try snow), ox, 480)
    :fodder => (10 * (try road) * (try sizes.get(:ox)), 1, 50 * stack)
    :toppling => (stack, 1, 4 * pan)
    :helpings => (2 * (try board), 1, 3 * (try fish).pow(2))
    :census => (try board, 1, 150)
  }
}

// The explanations that divide a sum, and those that multiply it. This is laid out by sum, where
// `effect` is by explanation.
table bearing(objection: Objection) -> (List<(Explanation, Int)>, List<(Explanation, Int)>) {
  :cargo    => ([(:hollow, 3), (:oily, 2)], [])
  :keel     => ([(:green, 2)], [])
  :rings    => ([(:soil, 2)], [])
  :frying   => ([(:curled, 2)], [])
  :lard     => ([(:oily, 4)], [])
  :hauling  => ([(:hollow, 3), (:curled, 2), (:downhill, 3)], [(:popcorn, 2)])
  :wading   => ([(:snowshoes, 3), (:cold, 2)], [])
  :roof     => ([(:popcorn, 3), (:syrup, 2)], [])
  :posts    => ([(:green, 2)], [])
  :daylight => ([(:cold, 3), (:downhill, 2)], [(:snowshoes, 2)])
  :fodder   => ([(:soil, 2), (:popcorn, 2)], [(:cold, 2)])
  :toppling => ([(:syrup, 3)], [(:downhill, 2)])
  :helpings => ([(:aroma, 3)], [(:hollow, 3), (:bears, 2)])
  :census   => ([(:aroma, 2), (:bears, 3)], [])
}

fn plain_totals(objection: Objection, chapter: Measure, moves: [Move]) -> (Int, Int)? {
  var sizes = Map<Measure, Int>()
  for move in moves {
    if move is :state(given) | :retract(given) { sizes[given.measure] = given.size }
  }

  if not sizes.has(chapter) { return none }
  var (numerator, denominator, limit) = try plain_sum(objection, sizes)
  (helps, hurts) = bearing(objection)
  for (explanation, number) in helps {
    if moves.has(:explain(explanation)) { denominator *= number }
  }

  for (explanation, number) in hurts {
    if moves.has(:explain(explanation)) { numerator *= number }
  }

  (numerator / denominator, limit)
}

fn expect_agreement(moves: [Move]) { expect_sums_of(moves, tale_of(moves)) }

// Every sum has the model's totals for these moves, and the first that fails is the challenge.
fn expect_sums_of(moves: [Move], tale: Tale) {
  var failing = List<Objection>()
  for (objection, _, chapter, _) in cast {
    expected = plain_totals(objection, chapter, moves)
    found = reckon(objection, tale).map(sum => (sum.needed(), sum.available()))
    expect (objection, found) == (objection, expected)
    if expected is some((needed, available)) and needed > available { failing.push(objection) }
  }

  expect challenge(tale)?.objection == failing.first()
}

test "each objection has its own listener, chapter and remedy, and its place in the order" {
  expect Objection.all.map(it => (it, it.listener, it.chapter, it.remedy)) == cast
}

test "the sums agree with the model, whichever of the ten sizes have been stated" {
  for chosen in 0..1024 {
    var moves = List<Move>()
    for bit, move in sample {
      if ((chosen >> bit) & 1) == 1 { moves.push(move) }
    }

    expect_agreement(moves)
  }
}

test "each explanation does to each sum what the model says, alone or with another" {
  for first in Explanation.all {
    for second in Explanation.all {
      expect_agreement([Move.explain(first)] + sample + [:explain(second)])
    }
  }
}

test "the sums agree with the model after any moves" (moves: List<Move>) {
  expect_agreement(moves)
  expect_agreement(sample + moves)
}

// To the model, a sequel is a tale in which the earlier years' props and explanations came first.
fn is_remembered(move: Move) -> Bool {
  :state(given) | :retract(given) = move else return true
  given.measure is :boat | :pine | :pan | :ox | :barn
}

test "the sums agree with the model, whichever props are inherited and whichever are stated anew" {
  for chosen in 0..1024 {
    var earlier: List<Move> = [state(:stack, 77)], moves: List<Move> = sample[..4]
    for bit, prop in [Measure.boat, :pine, :pan, :ox, :barn] {
      if ((chosen >> bit) & 1) == 1 { earlier.push(state(prop, 41 + bit)) }
      if ((chosen >> (bit + 5)) & 1) == 1 { moves.push(state(prop, 53 + bit)) }
    }

    expect_sums_of(earlier[1..] + moves, sequel_to(earlier, moves))
  }
}

test "the sums agree with the model all through a run of sequels" (years: List<List<Move>>) {
  var tale = Tale {}, remembered = List<Move>()
  for moves in years {
    tale.moves = sample[..moves.size % 5] + moves
    expect_sums_of(remembered + tale.moves, tale)
    remembered.extend(moves.filter(is_remembered))
    tale = tale.sequel()
  }
}

// The page offers a retraction for each of these, so a missing one could leave the teller stuck.
test "an objection mentions just the sizes that move its sum" {
  for (objection, _, chapter, _) in cast {
    moving = Measure.all.filter(
      it => plain_totals(objection, chapter, sample + [state(it, it.most)])
        != plain_totals(objection, chapter, sample)
    )
    expect objection.measures() == moving
  }
}

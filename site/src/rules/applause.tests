import ./allowed { is_complete }
import ./helpers {
  club_of, random_game, retract, sample, small, small_sequel, state, tale_of, trilogy,
}

test "applause counts each foot above the ordinary, each explanation and each retraction" {
  expect applause(Tale {}) == 0
  moves = [state(:fish, 20), state(:boat, 40), Move.explain(:curled)]
  expect applause(tale_of(moves)) == 17 * 15 + 28 + 40
  expect applause(tale_of(moves + [retract(:fish, 10)])) == 7 * 15 + 28 + 40 - 60
}

test "each measure is cheered at its own rate" {
  expect Measure.all.map(it => applause(tale_of([state(it, it.least + 10)])))
    == [150, 100, 200, 10, 10, 10, 20, 30, 10, 10]
}

test "the ranks meet at their edges" {
  expect rank(-60) == "Honest to a Fault" and rank(299) == "Honest to a Fault"
  expect rank(300) == "Promising Fibber" and rank(699) == "Promising Fibber"
  expect rank(700) == "Stretcher of Truths" and rank(1299) == "Stretcher of Truths"
  expect rank(1300) == "Barefaced Liar" and rank(1999) == "Barefaced Liar"
  expect rank(2000) == "Living Legend" and rank(2699) == "Living Legend"
  expect rank(2700) == "Liar Laureate"
}

test "the highest rank can be reached, with a fish as long as the tape" {
  tale = club_of(
    [],
    [
      state(:fish, 100), :explain(:hollow), :explain(:oily), state(:boat, 200), state(:pine, 200),
      :explain(:soil), :explain(:curled), state(:pan, 50), state(:snow, 46), state(:ox, 46),
      state(:barn, 100), state(:road, 12), state(:stack, 192), state(:board, 150),
    ],
  ).tale
  expect is_complete(tale) and rank(applause(tale)) == "Liar Laureate"
}

test "an inherited prop earns or loses its own rate, from its inherited size" {
  sequel = tale_of(sample + [:explain(:oily)]).sequel()
  props = [Measure.boat, :pine, :pan, :ox, :barn]
  expect applause(sequel) == 0
  expect props.map(it => applause(sequel.after(state(it, sequel.size(it) + 2)))) == [2, 2, 4, 6, 2]
  expect props.map(it => applause(sequel.after(retract(it, sequel.size(it) - 2))))
    == [-62, -62, -64, -66, -62]
}

test "a boast wins a ribbon by beating last year's, and not by a tie, even at the tape's end" {
  yarns = club_of([small, small_sequel], [], kind: :sequel).yarns
    + club_of(trilogy, [], kind: :sequel).yarns
  expect yarns.map(it => applause(it)) == [212, 656, 3212, 3023, 3785]
  expect yarns.map(it => ribbons(it).map(boast => boast.name).join(" "))
    == ["", "fish road board", "", "snow road", "road board"]
}

test "the tallest tale needs all four boasts at their tapes' ends" {
  tallest = club_of(trilogy, [], kind: :sequel).record()
  expect title(tallest) == "Teller of the Tallest Tale"
  for boast in boasts {
    expect title(tallest.after(retract(boast, boast.most - 1))) == "Liar Laureate"
  }
}

// This model keeps a running score, with its own sizes, and must not ask the tale for any.
test "the applause agrees with a running score, after every move of a run of four" {
  seed = each(0..20)
  var tale = Tale {}, sizes = Map<Measure, Int>()
  for year in 0..4 {
    var to_beat = copy sizes, score = 0
    to_beat.retain((measure, _) => measure is :fish | :snow | :road | :board)
    sizes.retain((measure, _) => measure is :boat | :pine | :pan | :ox | :barn)
    for move in random_game(seed * 4 + year, start: tale) {
      if move is :state(given) | :retract(given) {
        was = sizes.get(given.measure) else given.measure.least
        score += (given.size - was) * given.measure.delight
        if to_beat.get(given.measure) is some(mark) {
          if was <= mark < given.size { score += 150 }
          if given.size <= mark < was { score -= 150 }
        }

        sizes[given.measure] = given.size
      }

      if move is :retract(_) { score -= 60 }
      if move is :explain(_) { score += 40 }
      tale = tale.after(move)
      expect applause(tale) == score
    }

    tale = tale.sequel()
  }
}

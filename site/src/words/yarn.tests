import ../rules/helpers {
  honest, random_game, retract, sequel_to, small, small_sequel, state, tale_of, whopper,
}

test "a yarn has each challenge once, and each retraction in the open" {
  tale = tale_of([
    state(:fish, 20), :explain(:hollow), retract(:fish, 13), state(:pan, 14), state(:snow, 2),
  ])
  expect plain_text(tale).lines() == [
    "The Catch",
    "I hooked a pike on Lake Perhaps, and it was 20 ft long. Gus asked how the boat stayed up. "
      + "That fish was mostly air. I had to keep it on a string. "
      + "Did I say 20 ft for the fish? I take that back. It was 13 ft. Mabel asked what I fried it in. "
      + "I had Grandmother’s frying pan, which is 14 ft across.",
    "",
    "The Storm",
    "Then it came on to snow, until it lay 2 ft deep.",
  ]
}

test "a tale that hasn't begun has no chapters" { expect chapters(Tale {}).is_empty() }

test "a yarn has every figure that was given, and strikes out just those that were taken back" (
  moves: List<Move>,
) {
  tale = tale_of([state(:fish, 20)] + moves)
  sentences = chapters(tale)
    .flat_map(it => it.passages)
    .filter_map(it => if it is :said(said) { said } else { none })
  expect sentences.size == tale.moves.size

  var struck = List<Int>(), standing = Map<Measure, (Int, Text)>()
  for at, move in tale.moves {
    :state(given) | :retract(given) = move else continue
    figure = "{given.size} {if given.measure == :road { "mi" } else { "ft" }}"
    expect sentences[at].figure == figure
    if standing.get(given.measure) is some((earlier, taken_back)) {
      expect sentences[at].before.starts_with(
        "Did I say {taken_back} for the {given.measure.label}?"
      )
      struck.push(earlier)
    } else {
      expect not sentences[at].before.starts_with("Did I say")
    }

    standing[given.measure] = (at, figure)
  }

  for at, said in sentences { expect said.is_struck == struck.has(at) }
}

test "a sequel opens with what it inherited, and with any retraction before the fish" {
  tale = sequel_to(whopper, [retract(:ox, 40), state(:fish, 3), retract(:pan, 9)])
  expect plain_text(tale).lines() == [
    "From Last Year",
    "You’ll remember what I swore to last year. The boat was 200 ft from stem to stern. "
      + "The pine was 200 ft tall. The frying pan was 50 ft across. "
      + "The ox was 46 ft to the horn tips. The barn was 100 ft to the ridge. "
      + "What I explained still stands: mostly air, oily fish, rich soil, curled up. "
      + "Did I say 46 ft for the ox? I take that back. It was 40 ft.",
    "",
    "The Catch",
    "I hooked a pike on Lake Perhaps, and it was 3 ft long. "
      + "Did I say 50 ft for the frying pan? I take that back. It was 9 ft.",
  ]
}

test "a sequel that inherits nothing says so" {
  expect plain_text(sequel_to(honest, [])).ends_with("It left me no props and no explanations.")
}

// Every figure in a sequel's yarn, and whether it's struck out.
fn figures(tale: Tale) -> List<(Text, Bool)> {
  (prologue(tale) + chapters(tale).flat_map(it => it.passages)).filter_map(
    it => if it is :said(said) and not said.figure.is_empty() {
      (said.figure, said.is_struck)
    } else {
      none
    }
  )
}

test "a size that has grown isn't struck out, even if its new size is" {
  grown = sequel_to(small, small_sequel[..3])
  expect plain_text(grown)
    .ends_with("The frying pan has grown. Last year it was 10 ft, and now it’s 11 ft across.")
  expect figures(grown.after(retract(:pan, 12)))
    == [("10 ft", false), ("11 ft", false), ("15 ft", false), ("11 ft", true), ("12 ft", false)]
}

test "every sequel's yarn has each figure, and strikes out just those that were retracted" {
  seed = each(0..20)
  var tale = tale_of(random_game(seed))
  for year in 1..=3 {
    var expected = List<(Text, Bool)>(), standing = Map<Measure, Int>(), next = tale.sequel()
    for prop in heirlooms {
      size = tale.held(prop) else continue
      standing[prop] = expected.size
      expected.push(("{size} ft", false))
      if size % 4 == 0 and size > prop.least { next = next.after(retract(prop, size - 1)) }
    }

    tale = Tale { ..next, moves: random_game(seed * 4 + year, start: next) }
    for move in tale.moves {
      :state(given) | :retract(given) = move else continue
      if move is :retract(_) {
        expected[standing.get(given.measure) else panic("it had a size")].1 = true
      }

      standing[given.measure] = expected.size
      expected.push((given.measure.show(given.size), false))
    }

    expect figures(tale) == expected
  }
}

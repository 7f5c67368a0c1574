import ../rules/helpers { retract, state, tale_of }

test "a yarn has each challenge once, and each retraction in the open" {
  tale = tale_of([
    state(:fish, 20), :explain(:hollow), retract(:fish, 13), state(:pan, 14), state(:snow, 2),
  ])
  expect plain_text(tale).lines() == [
    "The Catch",
    "I hooked a pike on Lake Perhaps, and it was 20 ft long. Gus asked how the boat stayed up. "
      + "That fish was mostly air. I had to keep it on a string. "
      + "Did I say 20 ft for the fish? I take that back. It was 13 ft. Mabel asked what I fried it in. "
      + "I had Grandmother’s frying pan, which is 14 ft across.",
    "",
    "The Storm",
    "Then it came on to snow, until it lay 2 ft deep.",
  ]
}

test "a tale that hasn't begun has no chapters" { expect chapters(Tale {}).is_empty() }

test "a yarn has every figure that was given, and strikes out just those that were taken back" (
  moves: List<Move>,
) {
  tale = tale_of([state(:fish, 20)] + moves)
  sentences = chapters(tale)
    .flat_map(it => it.passages)
    .filter_map(it => if it is :said(said) { said } else { none })
  expect sentences.size == tale.moves.size

  var struck = List<Int>(), standing = Map<Measure, (Int, Text)>()
  for at, move in tale.moves {
    :state(given) | :retract(given) = move else continue
    figure = "{given.size} {if given.measure == :road { "mi" } else { "ft" }}"
    expect sentences[at].figure == figure
    if standing.get(given.measure) is some((earlier, taken_back)) {
      expect sentences[at].before.starts_with(
        "Did I say {taken_back} for the {given.measure.label}?"
      )
      struck.push(earlier)
    } else {
      expect not sentences[at].before.starts_with("Did I say")
    }

    standing[given.measure] = (at, figure)
  }

  for at, said in sentences { expect said.is_struck == struck.has(at) }
}

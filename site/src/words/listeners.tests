import ../picture/scene { lay_out }
import ../rules/helpers { retract, sample, sequel_to, state, tale_of }
import ../rules/sums { reckon }
import ../rules/tale { Move }
import ./yarn { plain_text }

// The figures in a listener's question about the sample tale, in order.
fn quoted(objection: Objection) -> List<Int> {
  tale = tale_of(sample)
  sum = reckon(objection, tale) else panic("every size has been stated")
  words = question(sum, tale).replace(",", "").replace(".", "")
  words.words().list().filter_map(word => word.to_int())
}

fn reminded(objection: Objection, tale: Tale) -> List<Text> {
  reminders(reckon(objection, tale) else panic("the listener has every size"))
}

test "each question quotes the right figures" {
  expect quoted(:cargo) == [4630, 50, 7500]
  expect quoted(:keel) == [50, 60]
  expect quoted(:rings) == [60, 120, 200]
  expect quoted(:frying) == [21, 23]
  expect quoted(:lard) == [264, 23, 320]
  expect quoted(:hauling) == [4630, 13, 6760]
  expect quoted(:wading) == [13, 7]
  expect quoted(:roof) == [7, 70, 95]
  expect quoted(:posts) == [19, 38, 60]
  expect quoted(:daylight) == [11, 7, 236, 480]
  expect quoted(:fodder) == [13, 11, 1430, 1550]
  expect quoted(:toppling) == [23, 92, 31]
  expect quoted(:helpings) == [180, 1323, 21]
  expect quoted(:census) == [90, 150]
}

test "every explanation that can backfire has a reminder of its own" {
  for explanation in Explanation.all {
    can_backfire = Objection.all.any(it => effect(explanation, it) is some(:backfires(_)))
    expect can_backfire == (reminder(explanation) != reminder(:oily))
  }
}

test "a listener says that I swore to each inherited size in the sum, once, until it changes" {
  sequel = sequel_to(sample + [:explain(:cold)], sample[..4])
  (boat, pine, ox) = (
    "You swore to that 50 ft boat last year.",
    "You swore to that 60 ft pine last year.",
    "You swore to that 13 ft ox last year.",
  )
  expect reminded(:cargo, sequel) == [boat] and reminded(:keel, sequel) == [boat, pine]
  expect reminded(:daylight, sequel) == [ox] and reminded(:census, sequel) == []
  expect reminded(:fodder, sequel)
    == [ox, "That’s counting your cold snap, when an ox eats double."]
  expect reminded(:keel, sequel.after(state(:boat, 51))) == [pine]
}

test "each backfire is warned of, with its listener and its factor" {
  expect Explanation.all.map(it => (it, backfire_warning(it))).filter(it => not it.1.is_empty())
    == [
      (:hollow, "It would triple Mabel’s sum for the helpings."),
      (:popcorn, "It would double Miss Pruitt’s sum for the ox’s load."),
      (:snowshoes, "It would double Miss Pruitt’s sum for the travel time."),
      (:cold, "It would double Mabel’s sum for the ox’s feed."),
      (:downhill, "It would double Mabel’s sum for the stack’s sway."),
      (:bears, "It would double Mabel’s sum for the helpings."),
    ]
}

test "a listener concedes only when the last move settled their objection" {
  expect just_settled(Tale {}) is none and just_settled(tale_of([state(:fish, 20)])) is none
  expect just_settled(tale_of([state(:fish, 20), retract(:fish, 10)])) is none
  expect just_settled(tale_of([state(:fish, 20), retract(:fish, 9)])) == :cargo
}

test "what Miss Pruitt says of the ox is what the picture shows, at every size" {
  set_time_limit(120s)
  aids: List<Move> =
    each([], [:explain(:snowshoes)], [:explain(:cold)], [:explain(:snowshoes), :explain(:cold)])
  for snow in 1..=60 {
    for ox in 5..=60 {
      tale = tale_of([state(:fish, 3), state(:ox, ox)] + aids + [state(:snow, snow)])
      scene = lay_out(tale, none, :trail)

      // An ox is measured to her horn tips, so they're the one part whose height is known.
      is_buried = scene.extent(:ox).top < scene.extent(:snow).top
      words: Text = if conflict(:wading, tale) is some(sum) {
        question(sum, tale)
      } else {
        concession(:wading)
      }

      expect words.contains("over her horn tips") == is_buried
      expect words.contains("no higher than her horn tips") == not is_buried
      expect not words.contains("nose") and not words.contains("breath")
    }
  }
}

test "the yarn reports her question as being about the horn tips too" {
  expect plain_text(tale_of([state(:fish, 3), state(:snow, 8), state(:ox, 8)]))
    .contains("Miss Pruitt asked how I found the ox, with the snow over her horn tips.")
}

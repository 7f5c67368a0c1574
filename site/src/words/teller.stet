// What the teller says.
import ../rules/explanations { Explanation }
import ../rules/measures { Measure }

// The words that go before and after a measurement.
pub table wording(measure: Measure) -> (Str, Str) {
  :fish  => ("I hooked a pike on Lake Perhaps, and it was ", " long.")
  :snow  => ("Then it came on to snow, until it lay ", " deep.")
  :road  => ("And there I was, with home ", " away.")
  :board => ("That night the supper table ran ", ", with a guest to every foot.")
  :boat  => ("It was no ordinary boat. Mine ran ", " from stem to stern.")
  :pine  => ("I cut the timber from a pine of my own, ", " tall.")
  :pan   => ("I had Grandmother’s frying pan, which is ", " across.")
  :ox    => ("You haven’t met my ox, Buttercup. She’s ", " to the horn tips.")
  :barn  => ("It’s a steep old barn, ", " to the ridge.")
  :stack => ("I’d packed her a stack of flapjacks ", " high.")
}

pub fn retraction(measure: Measure, taken_back: Int) -> (Text, Text) {
  ("Did I say {measure.show(taken_back)} for the {measure.label}? I take that back. It was ", ".")
}

pub fn growth(prop: Measure, inherited: Int) -> (Text, Text) {
  (
    "The {prop.label} has grown. Last year it was {prop.show(inherited)}, and now it’s ",
    wording(prop).1,
  )
}

pub fn recollection(prop: Measure) -> (Text, Text) { ("The {prop.label} was ", wording(prop).1) }

pub table excuse(explanation: Explanation) -> Str {
  :hollow    => "That fish was mostly air. I had to keep it on a string."
  :oily      => "It was so oily that it bobbed like a cork and basted itself."
  :curled    => "It bit its own tail and wouldn’t let go. Round as a hoop, it was."
  :green     => "I build with green timber. It goes on growing after it’s nailed."
  :soil      => "My soil’s so rich that pines shoot up, and the buckwheat’s twice as filling."
  :popcorn   => "The corn crib had caught fire, so that snow was mostly popcorn. Light, and good eating."
  :snowshoes => "My ox wears snowshoes. She laces them herself."
  :cold      => "It was so cold that the drifts crusted and the sun froze to the sky."
  :downhill  => "It’s downhill from the lake to my place. It’s downhill going back, too."
  :syrup     => "Our syrup sets like mortar. I use it on the roof as well."
  :aroma     => "The smell alone was a square meal, and it fetched folks from the next county."
  :bears     => "Two guests in three were bears. They wore hats, so nobody said anything."
}

pub const prologue_title = "From Last Year"

pub table chapter_title(boast: Measure) -> Str {
  :fish => "The Catch"
  :snow => "The Storm"
  :road => "The Way Home"
  else  => "The Supper"
}

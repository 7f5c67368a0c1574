// What the teller says.
import ../rules/measures { Measure }

// The words that go before and after a measurement.
pub table wording(measure: Measure) -> (Str, Str) {
  :fish  => ("I hooked a pike on Lake Perhaps, and it was ", " long.")
  :snow  => ("Then it came on to snow, until it lay ", " deep.")
  :road  => ("And there I was, with home ", " away.")
  :board => ("That night the supper table ran ", ", with a guest to every foot.")
  :boat  => ("It was no ordinary boat. Mine ran ", " from stem to stern.")
  :pine  => ("I cut the timber from a pine of my own, ", " tall.")
  :pan   => ("I had Grandmother’s frying pan, which is ", " across.")
  :ox    => ("You haven’t met my ox, Buttercup. She’s ", " to the horn tips.")
  :barn  => ("It’s a steep old barn, ", " to the ridge.")
  :stack => ("I’d packed her a stack of flapjacks ", " high.")
}

pub table chapter_title(boast: Measure) -> Str {
  :fish => "The Catch"
  :snow => "The Storm"
  :road => "The Way Home"
  else  => "The Supper"
}

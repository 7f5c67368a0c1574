// What the listeners say. Every figure in it comes from the tale or from the listener's sum.
import ../rules/explanations { Explanation }
import ../rules/measures { Measure }
import ../rules/objections { Objection, effect }
import ../rules/sums { Factor, Sum, challenge, conflict }
import ../rules/tale { Tale }

pub fn question(sum: Sum, tale: Tale) -> Text {
  (need, have) = (sum.needed().with_commas(), sum.available().with_commas())
  (fish, boat, pine, pan) =
    (size(tale, :fish), size(tale, :boat), size(tale, :pine), size(tale, :pan))
  (snow, ox, barn, road) =
    (size(tale, :snow), size(tale, :ox), size(tale, :barn), size(tale, :road))
  match sum.objection {
    :cargo => "That’s {need} lb of fish, and a boat of {boat} goes under past {have}. How come you’re not at the bottom of the lake?"
    :keel => "A keel is one piece of wood. You’d want a {need} ft log for that boat, and the tallest pine going is {pine}."
    :rings => "A pine of {pine} takes {need} years to grow. The whole county burned flat {have} years ago. We covered this in class."
    :frying => "That fish takes up {need} ft of pan, and the pan’s {pan} across. I won’t hear of cutting it. What did you fry it in?"
    :lard => "It takes {need} lb of lard to grease a pan of {pan}. There’s {have} lb in the county, and I know where all of it is."
    :hauling => "That’s {need} lb to drag through the snow, and an ox of {ox} can pull {have}. How did you get the thing home?"
    :wading => "An ox of {ox}, sunk {need} ft into the snow. That’s over her horn tips. Would you tell the class how you found her again?"
    :roof => "{snow} of snow puts {need} lb on every square foot of your barn roof. It would have come in past {have}, and I saw it standing Tuesday."
    :posts => "A barn of {barn} wants {need} ft of straight timber from one tree. The tallest pine going is {pine}."
    :daylight => "{road} through {snow} of snow is {need} minutes behind that ox. A winter day has {have}. And you were home for supper?"
    :fodder => "An ox of {ox} won’t go {road} on less than {need} flapjacks, and you’d only {have} along. What did she eat?"
    :toppling => "Flapjacks from a pan of {pan} will stack to {have} ft, and then they’re on the floor. By my count you’re asking for {need}."
    :helpings => "That table calls for {need} helpings, and I could get {have} off a fish of {fish}. Who went hungry?"
    :census => "You’d need {need} of our people to fill that table. I took the census myself, and there are {have} of us."
  }
}

fn size(tale: Tale, measure: Measure) -> Text { measure.show(tale.size(measure)) }

// The headings of the two sides of a sum.
pub table headings(objection: Objection) -> (Str, Str) {
  :cargo    => ("The load aboard", "The boat carries")
  :keel     => ("The keel takes", "The pine gives")
  :rings    => ("The pine took", "It had at most")
  :frying   => ("The fish takes up", "The pan spans")
  :lard     => ("Lard for the pan", "Lard to be had")
  :hauling  => ("The load to pull", "The ox can pull")
  :wading   => ("The ox sinks", "The ox stands")
  :roof     => ("On a square foot of roof", "The roof bears")
  :posts    => ("The barn’s frame takes", "The pine gives")
  :daylight => ("The trip takes", "The day lasts")
  :fodder   => ("The ox eats", "The stack holds")
  :toppling => ("The stack counts as", "It can stand to")
  :helpings => ("The guests eat", "The fish makes")
  :census   => ("Neighbors at the table", "The county has")
}

// A short name for what an objection counts.
pub table topic(objection: Objection) -> Str {
  :cargo    => "boat’s load"
  :keel     => "keel timber"
  :rings    => "pine’s age"
  :frying   => "pan needed"
  :lard     => "lard"
  :hauling  => "ox’s load"
  :wading   => "wading depth"
  :roof     => "roof load"
  :posts    => "barn timber"
  :daylight => "travel time"
  :fodder   => "ox’s feed"
  :toppling => "stack’s sway"
  :helpings => "helpings"
  :census   => "neighbors"
}

pub table concession(objection: Objection) -> Str {
  :cargo    => "Huh. She’d float."
  :keel     => "That’d make a keel, all right."
  :rings    => "Botanically possible. Go on."
  :frying   => "Well, that would fit."
  :lard     => "I suppose it wouldn’t stick."
  :hauling  => "The ox could manage that."
  :wading   => "The snow comes no higher than her horn tips. Proceed."
  :roof     => "That roof would hold."
  :posts    => "You could frame it with that."
  :daylight => "Home before dark. Full marks."
  :fodder   => "That’s a fed ox."
  :toppling => "It’d stand, if nobody sneezed."
  :helpings => "Then nobody went hungry."
  :census   => "All present and accounted for."
}

// What a listener adds when one of the teller's own explanations has made things worse.
table reminder(explanation: Explanation) -> Str {
  :hollow    => "You said yourself it was mostly air, and air isn’t filling."
  :popcorn   => "Remember, a sled won’t slide on popcorn."
  :snowshoes => "Remember, nobody hurries in snowshoes."
  :cold      => "That’s counting your cold snap, when an ox eats double."
  :downhill  => "You did say it was all on a slope."
  :bears     => "You brought bears, and I’ve seen bears eat."
  else       => "That’s going by your own account."
}

// The teller's own words that a listener holds against them: last year's sizes, and any backfires.
pub fn reminders(sum: Sum) -> List<Text> {
  var said = List<Text>()
  for factor in sum.times + sum.over + sum.limit {
    :inherited(prop) = factor.source else continue
    oath = "You swore to that {prop.show(factor.number)} {prop.label} last year."
    if not said.has(oath) { said.push(oath) }
  }

  for factor in sum.times {
    if factor.source is :explained(explanation) { said.push(reminder(explanation)) }
  }

  said
}

// Says whose sums an explanation would make worse, and by how much. It's empty if there are none.
pub fn backfire_warning(explanation: Explanation) -> Text {
  Objection.all
    .filter_map(it => if effect(explanation, it) is some(:backfires(number)) {
      "It would {multiplying(number)} {it.listener.called}’s sum for the {topic(it)}."
    } else {
      none
    })
    .join(" ")
}

fn multiplying(number: Int) -> Text {
  match number {
    2 => "double"
    3 => "triple"
    else => "multiply by {number}"
  }
}

// Where a number in a sum came from.
pub fn origin(factor: Factor) -> Text {
  match factor.source {
    :stated(measure) => "your {measure.label}"
    :inherited(measure) => "last year’s {measure.label}"
    :ordinary(measure) => "usual {measure.label}"
    :lore(lore) => lore.label
    :explained(explanation) => explanation.label
  }
}

// The objection that the teller's last move put to rest, if it did.
pub fn just_settled(tale: Tale) -> Objection? {
  if tale.moves.is_empty() { return none }
  objection = (try challenge(tale.rewound(tale.moves.size - 1))).objection
  if conflict(objection, tale) is none { objection } else { none }
}

// Everything that a listener might object to, with the formula that decides whether they do.
import ./explanations { Explanation }
import ./measures { Measure }
import ./trades { Listener, Lore }

// A listener starts to work on an objection once the boast in `chapter` has been told. `remedy` is
// the prop that would settle it by being bigger. Objections are raised in this order.
pub table Objection | listener: Listener | chapter: Measure | remedy: Measure? | unit: Str {
  cargo             | :carpenter         | :fish            | :boat            | "lb"
  keel              | :carpenter         | :fish            | :pine            | "ft"
  rings             | :teacher           | :fish            | none             | "years"
  frying            | :cook              | :fish            | :pan             | "ft"
  lard              | :cook              | :fish            | none             | "lb"
  hauling           | :teacher           | :snow            | :ox              | "lb"
  wading            | :teacher           | :snow            | :ox              | "ft"
  roof              | :carpenter         | :snow            | :barn            | "lb"
  posts             | :carpenter         | :snow            | :pine            | "ft"
  daylight          | :teacher           | :road            | :ox              | "minutes"
  fodder            | :cook              | :road            | :stack           | "flapjacks"
  toppling          | :cook              | :road            | :pan             | "ft"
  helpings          | :cook              | :board           | none             | "helpings"
  census            | :teacher           | :board           | none             | "people"
}

pub type Term = size(Measure) | lore(Lore)

// What the tale needs is the product of `times` divided by the product of `over`. What it has is
// the product of `limit`.
pub data Formula { times: List<Term>, over: List<Term> = [], limit: List<Term> }

pub fn Objection.formula(self) -> Formula {
  match self {
    :cargo => Formula {
      times: [:size(:fish), :size(:fish), :size(:fish)],
      over: [:lore(:log_weight)],
      limit: [:size(:boat), :size(:boat), :lore(:hull)],
    }
    :keel => Formula { times: [:size(:boat)], limit: [:size(:pine)] }
    :rings => Formula { times: [:size(:pine), :lore(:growth)], limit: [:lore(:great_fire)] }
    :frying => Formula { times: [:size(:fish)], limit: [:size(:pan)] }
    :lard => Formula {
      times: [:size(:pan), :size(:pan)],
      over: [:lore(:greasing)],
      limit: [:lore(:larder)],
    }
    :hauling => Formula {
      times: [:size(:fish), :size(:fish), :size(:fish)],
      over: [:lore(:pike_weight)],
      limit: [:size(:ox), :size(:ox), :lore(:draft)],
    }
    :wading => Formula { times: [:size(:snow)], limit: [:size(:ox)] }
    :roof => Formula {
      times: [:size(:snow), :lore(:snow_weight)],
      limit: [:size(:barn), :lore(:pitch)],
    }
    :posts => Formula { times: [:size(:barn), :lore(:post_and_rafter)], limit: [:size(:pine)] }
    :daylight => Formula {
      times: [:size(:road), :lore(:trudge), :size(:snow)],
      over: [:size(:ox)],
      limit: [:lore(:winter_day)],
    }
    :fodder => Formula {
      times: [:size(:road), :size(:ox), :lore(:appetite)],
      limit: [:size(:stack), :lore(:thickness)],
    }
    :toppling => Formula { times: [:size(:stack)], limit: [:size(:pan), :lore(:balance)] }
    :helpings => Formula {
      times: [:size(:board), :lore(:seconds)],
      limit: [:size(:fish), :size(:fish), :lore(:carving)],
    }
    :census => Formula { times: [:size(:board)], limit: [:lore(:head_count)] }
  }
}

// The measures that an objection's formula mentions.
pub fn Objection.measures(self) -> List<Measure> {
  Measure.all.filter(measure => @mentions(measure))
}

pub fn Objection.mentions(self, measure: Measure) -> Bool {
  formula = @formula()
  term = Term.size(measure)
  formula.times.has(term) or formula.over.has(term) or formula.limit.has(term)
}

// An explanation divides what a sum needs, or it backfires and multiplies it.
pub type Effect = eases(Int) | backfires(Int)

pub table effect(explanation: Explanation, objection: Objection) -> Effect? {
  :hollow    | :cargo or :hauling => :eases(3)
  :hollow    | :helpings          => :backfires(3)
  :oily      | :cargo             => :eases(2)
  :oily      | :lard              => :eases(4)
  :curled    | :frying            => :eases(2)
  :curled    | :hauling           => :eases(2)
  :green     | :keel or :posts    => :eases(2)
  :soil      | :rings or :fodder  => :eases(2)
  :popcorn   | :roof              => :eases(3)
  :popcorn   | :fodder            => :eases(2)
  :popcorn   | :hauling           => :backfires(2)
  :snowshoes | :wading            => :eases(3)
  :snowshoes | :daylight          => :backfires(2)
  :cold      | :daylight          => :eases(3)
  :cold      | :wading            => :eases(2)
  :cold      | :fodder            => :backfires(2)
  :downhill  | :hauling           => :eases(3)
  :downhill  | :daylight          => :eases(2)
  :downhill  | :toppling          => :backfires(2)
  :syrup     | :toppling          => :eases(3)
  :syrup     | :roof              => :eases(2)
  :aroma     | :helpings          => :eases(3)
  :aroma     | :census            => :eases(2)
  :bears     | :census            => :eases(3)
  :bears     | :helpings          => :backfires(2)
  _          | _                  => none
}

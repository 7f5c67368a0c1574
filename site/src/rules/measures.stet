// The things that the teller can put a number to.
import json { Json }

// The first four are the boasts that every tale has. The rest are props, which stay their ordinary
// size until the teller exaggerates one. `least` is that ordinary size, and `most` is where the
// tape runs out. `delight` is the applause for each foot or mile above the least.
pub table Measure | label: Str       | unit: Str | least: Int | most: Int | delight: Int {
  fish            | "fish"           | "ft"      | 3          | 100       | 15
  snow            | "snow"           | "ft"      | 1          | 60        | 10
  road            | "road"           | "mi"      | 1          | 40        | 20
  board           | "supper table"   | "ft"      | 2          | 400       | 1
  boat            | "boat"           | "ft"      | 12         | 250       | 1
  pine            | "pine"           | "ft"      | 40         | 250       | 1
  pan             | "frying pan"     | "ft"      | 3          | 100       | 2
  ox              | "ox"             | "ft"      | 5          | 60        | 3
  barn            | "barn"           | "ft"      | 16         | 120       | 1
  stack           | "flapjack stack" | "ft"      | 2          | 200       | 1
}

pub Measure is Json

// Each boast opens a chapter of the tale, in this order.
pub const boasts: List<Measure> = [:fish, :snow, :road, :board]

// The props that a sequel inherits. The flapjacks have been eaten by then.
pub const heirlooms: List<Measure> = [:boat, :pine, :pan, :ox, :barn]

// Gives a size with its unit, as in "14 ft".
pub fn Measure.show(self, size: Int) -> Text { "{size} {@unit}" }

pub data Measurement { measure: Measure, size: Int } where measure.least <= size <= measure.most

pub Measurement is Json

// The nearest measurement to `size` that the tape can show.
pub fn Measurement.nearest(measure: Measure, size: Int) -> Measurement {
  claim result.measure == measure
  claim if measure.least <= size <= measure.most { result.size == size }

  Measurement { measure, size: size.clamp(measure.least, measure.most) }
}

// The three listeners, and everything that each of them knows.
import ./measures { Measure }

pub table Listener | called: Str   | trade: Str {
  carpenter        | "Gus"         | "carpenter"
  cook             | "Mabel"       | "cook"
  teacher          | "Miss Pruitt" | "schoolteacher"
}

// The rules of thumb of each trade. A pike's weight in pounds really is about half the cube of its
// length in feet.
pub table Lore    | listener: Listener | number: Int | label: Str {
  log_weight      | :carpenter         | 2           | "as for a wet log"
  hull            | :carpenter         | 3           | "boatwright’s rule"
  snow_weight     | :carpenter         | 10          | "lb a foot"
  pitch           | :carpenter         | 5           | "lb a foot of height"
  post_and_rafter | :carpenter         | 2           | "post and rafter"
  greasing        | :cook              | 2           | "greasing rule"
  larder          | :cook              | 320         | "lb in the county"
  appetite        | :cook              | 10          | "a mile, per foot"
  thickness       | :cook              | 50          | "to the foot"
  balance         | :cook              | 4           | "widths high"
  seconds         | :cook              | 2           | "helpings a guest"
  carving         | :cook              | 3           | "carver’s rule"
  growth          | :teacher           | 2           | "years a foot"
  great_fire      | :teacher           | 200         | "years since the fire"
  pike_weight     | :teacher           | 2           | "as for a pike"
  draft           | :teacher           | 40          | "almanac’s rule"
  trudge          | :teacher           | 40          | "minutes a mile"
  winter_day      | :teacher           | 480         | "minutes of daylight"
  head_count      | :teacher           | 150         | "in the census"
}

// Who knows how big an ordinary one is. Nobody can guess at a boast.
pub table expert_on(measure: Measure) -> Listener? {
  :boat or :pine or :barn           => :carpenter
  :pan or :stack                    => :cook
  :ox                               => :teacher
  :fish or :snow or :road or :board => none
}

// What the picture looks at, for each thing that's being talked about.
import ../rules/measures { Measure }
import ../rules/objections { Objection }

pub type Place = lake | barnyard | trail | county | kitchen

// The teller stands at `place`, and each subject is in the frame with a tape beside it.
pub data Shot { place: Place, subjects: List<Measure> }

table usual_place(measure: Measure) -> Place {
  :fish or :boat or :pine  => :lake
  :barn                    => :barnyard
  :snow or :ox             => :trail
  :road                    => :county
  :pan or :stack or :board => :kitchen
}

table disputed_place(objection: Objection) -> Place {
  :cargo or :keel or :rings      => :lake
  :roof or :posts                => :barnyard
  :hauling or :wading or :fodder => :trail
  :daylight                      => :county
  :frying or :lard or :toppling or :helpings or :census => :kitchen
}

pub fn Shot.of(measure: Measure) -> Shot {
  Shot { place: usual_place(measure), subjects: [measure] }
}

// Miles and feet can't both be made out at one scale, so the road is shown alone or not at all.
pub fn Shot.of_objection(objection: Objection) -> Shot {
  place = disputed_place(objection)
  Shot { place, subjects: objection.measures().filter(it => (it == :road) == (place == :county)) }
}

// A measure that's on the tape has to be seen, and the challenge is shown too where it can be.
pub fn Shot.of_pull(measure: Measure, objection: Objection?) -> Shot {
  claim result.subjects.has(measure)

  shot = Shot.of_objection(objection else return Shot.of(measure))
  if shot.subjects.has(measure) { shot } else { Shot.of(measure) }
}

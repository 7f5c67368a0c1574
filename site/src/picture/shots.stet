// What the picture looks at, for each thing that's being talked about.
import ../rules/measures { Measure }
import ../rules/objections { Objection }
import ../rules/tale { Tale }

pub type Place = lake | barnyard | trail | county | kitchen

// The teller stands at `place`, and each subject is in the frame with a tape beside it.
pub data Shot { place: Place, subjects: List<Measure> }

table usual_place(measure: Measure) -> Place {
  :fish or :boat or :pine  => :lake
  :barn                    => :barnyard
  :snow or :ox             => :trail
  :road                    => :county
  :pan or :stack or :board => :kitchen
}

table disputed_place(objection: Objection) -> Place {
  :cargo or :keel or :rings      => :lake
  :roof or :posts                => :barnyard
  :hauling or :wading or :fodder => :trail
  :daylight                      => :county
  :frying or :lard or :toppling or :helpings or :census => :kitchen
}

fn Shot.of(measure: Measure) -> Shot { Shot { place: usual_place(measure), subjects: [measure] } }

// Miles and feet can't both be made out at one scale, so the road is shown alone or not at all.
fn Shot.of_objection(objection: Objection) -> Shot {
  place = disputed_place(objection)
  Shot { place, subjects: objection.measures().filter(it => (it == :road) == (place == :county)) }
}

// A measure that's on the tape has to be seen, and the challenge is shown too where it can be.
pub fn Shot.of_pull(measure: Measure, objection: Objection?) -> Shot {
  claim result.subjects.has(measure)

  shot = Shot.of_objection(objection else return Shot.of(measure))
  if shot.subjects.has(measure) { shot } else { Shot.of(measure) }
}

// What the stage shows at any point in a tale.
pub fn Shot.of_stage(tale: Tale, on_tape: Measure?, objection: Objection?) -> Shot {
  match (on_tape, objection) {
    // The fish will be weighed against last year's boat, so that's measured beside it.
    (some(:fish), none) if tale.inherited(:boat) is not none => Shot {
      place: :lake,
      subjects: [:fish, :boat],
    }
    (some(measure), _) => Shot.of_pull(measure, objection)
    (none, some(raised)) => Shot.of_objection(raised)

    // There's nothing left to measure or answer, so the tale ends with the fish served for supper.
    (none, none) => Shot { place: :kitchen, subjects: [:fish, :board] }
  }
}

// A chapter's plate in the Gazette shows its boast, and whichever of the things nearby were given
// or inherited a size.
pub fn Shot.of_plate(boast: Measure, yarn: Tale) -> Shot {
  nearby: List<Measure> = match boast {
    :fish => [:boat, :pine]
    :snow => [:ox, :barn]
    :board => [:pan, :stack]
    else => []
  }

  Shot { ..Shot.of(boast), subjects: nearby.filter(it => yarn.held(it) is not none) + [boast] }
}

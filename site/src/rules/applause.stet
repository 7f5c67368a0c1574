// How much the room likes a tale.
import ./measures { Measure, Measurement, boasts }
import ./tale { Move, Tale }

pub const explanation_laugh = 40
pub const retraction_groan = 60
pub const ribbon_cheer = 150

pub fn applause(tale: Tale) -> Int {
  // Nothing that's inherited earns anything.
  claim if tale.moves.is_empty() { result == 0 }

  cheers(tale) + tale.moves.sum(reaction)
}

fn cheers(tale: Tale) -> Int { Measure.all.sum(measure => cheer(measure, tale)) }

// A size is cheered for how far it has come in this tale, which may be backward.
fn cheer(measure: Measure, tale: Tale) -> Int {
  start = tale.inherited(measure) else measure.least
  prize = if has_ribbon(measure, tale) { ribbon_cheer } else { 0 }
  (tale.size(measure) - start) * measure.delight + prize
}

pub fn has_ribbon(measure: Measure, tale: Tale) -> Bool {
  boasts.has(measure) and tale.last_year(measure) is some(to_beat) and tale.size(measure) > to_beat
}

// The boasts that hold a ribbon, as their sizes stand.
pub fn ribbons(tale: Tale) -> List<Measure> {
  claim every measure: Measure {
    result.has(measure)
      == (measure is :fish | :snow | :road | :board
        and tale.stated(measure) is some(size)
        and tale.last_year(measure) is some(to_beat)
        and size > to_beat)
  }

  claim tale.is_sequel() or result.is_empty()

  boasts.filter(boast => has_ribbon(boast, tale))
}

fn reaction(move: Move) -> Int {
  match move {
    :state(_) => 0
    :retract(_) => -retraction_groan
    :explain(_) => explanation_laugh
  }
}

// A bigger size always earns more, whether it's given first or in a retraction.
pub proof fn bigger_is_better(tale: Tale, small: Measurement, big: Measurement) {
  require small.measure == big.measure and small.size < big.size
  claim applause(tale.after(:state(small))) < applause(tale.after(:state(big)))
  claim applause(tale.after(:retract(small))) < applause(tale.after(:retract(big)))

  bigger_is_cheered(tale.after(:state(small)), tale.after(:state(big)), big.measure)
  bigger_is_cheered(tale.after(:retract(small)), tale.after(:retract(big)), big.measure)
}

// Retracting a size with the very next move earns less than giving the second size first. Whatever
// is earned between a size and a later retraction is kept, so that can pay.
pub proof fn retracting_at_once_never_pays(tale: Tale, first: Measurement, second: Measurement) {
  require first.measure == second.measure
  claim applause(tale.after(:state(first)).after(:retract(second)))
    < applause(tale.after(:state(second)))

  only_sizes_are_cheered(
    tale.after(:state(first)).after(:retract(second)),
    tale.after(:state(second)),
  )
}

proof fn only_sizes_are_cheered(one: Tale, other: Tale) {
  require one.prequel == other.prequel
  require every measure: Measure { one.size(measure) == other.size(measure) }
  claim cheers(one) == cheers(other)
}

proof fn bigger_is_cheered(modest: Tale, bold: Tale, stretched: Measure) {
  require modest.prequel == bold.prequel and modest.size(stretched) < bold.size(stretched)
  require every measure: Measure {
    measure == stretched or modest.size(measure) == bold.size(measure)
  }

  claim cheers(modest) < cheers(bold)

  prove cheer(stretched, modest) < cheer(stretched, bold)
  prove every measure: Measure { cheer(measure, modest) <= cheer(measure, bold) }
}

pub fn is_tallest(yarn: Tale) -> Bool { boasts.all(boast => yarn.size(boast) == boast.most) }

// What the club calls the teller of a finished yarn.
pub fn title(yarn: Tale) -> Str {
  if is_tallest(yarn) { "Teller of the Tallest Tale" } else { rank(applause(yarn)) }
}

pub table rank(applause: Int) -> Str {
  ..=299      => "Honest to a Fault"
  300..=699   => "Promising Fibber"
  700..=1299  => "Stretcher of Truths"
  1300..=1999 => "Barefaced Liar"
  2000..=2699 => "Living Legend"
  else        => "Liar Laureate"
}

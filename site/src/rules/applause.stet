// How much the room likes a tale.
import ./measures { Measure, Measurement }
import ./tale { Move, Tale }

pub const explanation_laugh = 40
pub const retraction_groan = 60

pub fn applause(tale: Tale) -> Int { cheers(tale) + tale.moves.sum(reaction) }

fn cheers(tale: Tale) -> Int {
  Measure.all.sum(measure => cheer(measure, tale.size(measure)))
}

fn cheer(measure: Measure, size: Int) -> Int { (size - measure.least) * measure.delight }

fn reaction(move: Move) -> Int {
  match move {
    :state(_) => 0
    :retract(_) => -retraction_groan
    :explain(_) => explanation_laugh
  }
}

pub proof fn bigger_is_better(tale: Tale, small: Measurement, big: Measurement) {
  require small.measure == big.measure and small.size < big.size
  claim applause(tale.after(:state(small))) < applause(tale.after(:state(big)))

  (modest, bold) = (tale.after(:state(small)), tale.after(:state(big)))
  prove every measure: Measure {
    measure == big.measure or modest.size(measure) == bold.size(measure)
  }

  prove cheer(big.measure, modest.size(big.measure)) < cheer(big.measure, bold.size(big.measure))
  prove every measure: Measure {
    cheer(measure, modest.size(measure)) <= cheer(measure, bold.size(measure))
  }

  prove cheers(modest) < cheers(bold)
}

// What the club calls the teller of a finished yarn.
pub table rank(applause: Int) -> Str {
  ..=299      => "Honest to a Fault"
  300..=699   => "Promising Fibber"
  700..=1299  => "Stretcher of Truths"
  1300..=1999 => "Barefaced Liar"
  2000..=2699 => "Living Legend"
  else        => "Liar Laureate"
}

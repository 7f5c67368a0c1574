// How a stretchy tape reads. A reach is a share of the way along the tape's track, from 0 to 1. The
// numbers come faster the farther it's pulled, which leaves room to pick a small one exactly.
import ../rules/measures { Measure, Measurement }

// This much of the tape is out when it reads its least.
const slack = 0.1

pub fn reach_of(measure: Measure, size: Int) -> F64 {
  share = F64(size - measure.least) / F64(measure.most - measure.least)
  slack + (1.0 - slack) * share.sqrt()
}

pub fn size_at(measure: Measure, reach: F64) -> Int {
  pull = ((reach - slack) / (1.0 - slack)).clamp(0.0, 1.0)
  measure.least + (pull * pull * F64(measure.most - measure.least)).round().to_int_clamped()
}

// Where to mark a size while the tape has this `reading`. Up to the hook, that's by the printed
// numbers, which are evenly spaced from 0. Beyond it, it's where the hook would have to go.
pub fn place_of(size: Int, reading: Measurement) -> F64 {
  if size >= reading.size { return reach_of(reading.measure, size) }
  reach_of(reading.measure, reading.size) * F64(size) / F64(reading.size)
}

// How many feet or miles there are between the numbers that are printed on the tape.
pub fn numbering(reading: Measurement) -> Int {
  room = (reach_of(reading.measure, reading.size) * 10.0).to_int_clamped(1, 10)
  [1, 2, 5, 10, 20, 50].first_where(step => reading.size <= step * room) else 100
}

test "every size has a place on the tape that reads as that size" (given: Measurement) {
  expect size_at(given.measure, reach_of(given.measure, given.size)) == given.size
}

test "the tape stops at both ends" {
  expect size_at(:fish, -3.0) == 3 and size_at(:fish, 7.0) == 100
}

test "a bigger size is always farther along the tape, which is what the crowd goes by" {
  for measure in Measure.all {
    for size in measure.least..measure.most {
      expect reach_of(measure, size) < reach_of(measure, size + 1)
    }
  }
}

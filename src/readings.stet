// The repeat readings at one scale, and the one net weight that they come to.
import json { Json }
import ./units { Pounds, Weight }

pub data Reading is Json { gross_lb: Weight, tare_lb: Weight }

pub const max_readings = 100
pub type Readings = List<Reading> where 1 <= it.size <= max_readings

pub type ReadingProblem = negative_net | disagree(spread: Pounds)

pub fn Reading.net(self) -> Pounds {
  claim result.units + @tare_lb.units == @gross_lb.units

  @gross_lb - @tare_lb
}

// The spec's rule for a set of readings, in words that the code doesn't share.
pub spec fn are_acceptable(readings: [Reading], tolerance: Weight) -> Bool {
  (every reading in readings { reading.gross_lb >= reading.tare_lb }) and every a in readings {
    every b in readings {
      (a.gross_lb - a.tare_lb) - (b.gross_lb - b.tare_lb) <= tolerance
    }
  }
}

// Whether `rounded` is the whole number that's nearest to `total / count`, and even if there's a
// tie.
pub spec fn is_half_even(rounded: Int, total: Int, count: Int) -> Bool {
  twice_error = 2 * (rounded * count - total)
  -count < twice_error < count
    or (rounded % 2 == 0 and (twice_error == count or twice_error == -count))
}

// Returns why this set has to be rejected, or none if it's accepted.
pub fn problem_with(readings: Readings, tolerance: Weight) -> ReadingProblem? {
  claim (result is none) == are_acceptable(readings, tolerance)

  var smallest = readings[0].net(), largest = smallest
  for at, reading in readings {
    invariant every seen in readings[..at] { smallest <= seen.net() <= largest }
    invariant any seen in readings { seen.net() == smallest }
    invariant any seen in readings { seen.net() == largest }

    smallest = min(smallest, reading.net())
    largest = max(largest, reading.net())
  }

  if smallest < 0 { return :negative_net }
  if largest - smallest > tolerance { return :disagree(largest - smallest) }
  none
}

pub fn average_net(readings: Readings) -> Pounds {
  claim is_half_even(
    result.units,
    readings.sum(r => r.gross_lb.units - r.tare_lb.units),
    readings.size,
  )

  // A scale is never given a weight outside what it read.
  claim any reading in readings { reading.net() <= result }
  claim any reading in readings { reading.net() >= result }

  readings.sum(reading => reading.net()).div(readings.size, :half_even)
}

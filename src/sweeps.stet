// Sweeps a pair's loop across the crystal's band.
import json { Json }
import ./boards { Board }
import ./circuit
import ./datasheets { Amplifier, Band, Crystal, Hertz }

const max_points = 201

// The limit keeps a margin, in hundredths, within an Int. No datasheets can reach it.
pub type NegativeResistance = Int where 0 <= it <= 100_000_000_000_000

pub data Point { frequency_hz: Hertz, negative_resistance_mohm: NegativeResistance, drive_uw: Int }

// A sweep keeps the values that it was made from, so it can't be judged by another crystal's limits
// or passed off as another amplifier's or board's.
pub type Sweep {
  pub readonly crystal: Crystal,
  pub readonly amplifier: Amplifier,
  pub readonly board: Board,
  pub readonly points: List<Point>,
}
  claim @points.size >= 1
  // Every frequency lies inside the crystal's band.
  claim every point in @points {
    @crystal.band.low_hz <= point.frequency_hz <= @crystal.band.high_hz
  }
  // The frequencies strictly increase.
  claim every i in 1..@points.size { @points[i - 1].frequency_hz < @points[i].frequency_hz }

pub Sweep is Json

pub fn sweep(crystal: Crystal, amplifier: Amplifier, board: Board) -> Sweep {
  claim result.crystal == crystal and result.amplifier == amplifier and result.board == board

  // Each point has the figures of these two parts on this board, at its own frequency.
  claim every point in result.points {
    point.negative_resistance_mohm
        == circuit.negative_resistance_mohm(crystal, amplifier, board, point.frequency_hz)
      and point.drive_uw == circuit.drive_uw(crystal, amplifier, board, point.frequency_hz)
  }

  // It reaches both edges of the band. With no resistor, a pair is at its worst at the top one.
  claim result.points[0].frequency_hz == crystal.band.low_hz
  claim result.points[result.points.size - 1].frequency_hz == crystal.band.high_hz

  // A search for a resistor looks at these same points.
  claim result.points
    == frequencies(crystal.band).map(hz => point_at(crystal, amplifier, board, hz))

  points = frequencies(crystal.band).map(hz => point_at(crystal, amplifier, board, hz))
  Sweep { crystal, amplifier, board, points }
}

pub fn point_at(
  crystal: Crystal,
  amplifier: Amplifier,
  board: Board,
  frequency_hz: Hertz,
) -> Point {
  Point {
    frequency_hz,
    negative_resistance_mohm: circuit.negative_resistance_mohm(
      crystal, amplifier, board, frequency_hz,
    ),
    drive_uw: circuit.drive_uw(crystal, amplifier, board, frequency_hz),
  }
}

// Spreads the points evenly. A narrow band has fewer, one at each whole hertz, so that none
// repeats.
pub fn frequencies(band: Band) -> List<Hertz> {
  claim result.size >= 1 and result[0] == band.low_hz and result[result.size - 1] == band.high_hz
  claim every hz in result { band.low_hz <= hz <= band.high_hz }
  claim every i in 1..result.size { result[i - 1] < result[i] }

  width = band.high_hz - band.low_hz
  if width == 0 { return [band.low_hz] }
  steps = min(width, max_points - 1)
  List.filled_by(steps + 1, step => band.low_hz + width * step / steps)
}

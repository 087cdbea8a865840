// What a board adds to a pair. Every value is a whole number of the unit in its name.
import json { Json }

// From each end of the crystal to ground.
pub type Stray = Int where 0 <= it <= 100_000

// Between the output pin and the crystal. The output capacitor and that leg's stray are on the
// crystal's side of it.
pub type SeriesResistor = Int where 0 <= it <= 10_000_000

pub data Board is Json { stray_ff: Stray = 0, series_resistor_ohm: SeriesResistor = 0 }

// The board of a request that gives no fields.
pub const bare = Board {}

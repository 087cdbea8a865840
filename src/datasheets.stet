// What engineers enter about a part. Every value is a whole number of the unit in its name. The
// ranges are far wider than any real part needs, and keep the results within an Int.
import json { Json }

pub table Kind | plural: Str {
  crystal      | "crystals"
  amplifier    | "amplifiers"
}

// A part number goes into paths and file names as it is, so it has only characters that are safe
// in both.
pub type PartNumber = Text where is_part_number(it)

fn is_part_number(text: Str) -> Bool {
  1 <= text.size <= 64
    and is_letter_or_digit(text[0])
    and text.bytes.all(byte => is_letter_or_digit(byte) or byte is '-' | '_' | '.')
}

fn is_letter_or_digit(byte: u8) -> Bool { byte.is_letter() or byte.is_digit() }

pub type Hertz = Int where 1_000 <= it <= 1_000_000_000
pub type Milliohms = Int where 1 <= it <= 1_000_000_000
pub type Femtofarads = Int where 1 <= it <= 1_000_000
pub type Microwatts = Int where 1 <= it <= 1_000_000
pub type NanoampsPerVolt = Int where 1 <= it <= 1_000_000_000
pub type Millivolts = Int where 1 <= it <= 20_000

// Both edges are inside the band.
pub data Band { low_hz: Hertz, high_hz: Hertz }
  where low_hz <= high_hz, "low_hz must be at most high_hz"

pub data Crystal is Json {
  band: Band,
  motional_resistance_mohm: Milliohms,
  shunt_capacitance_ff: Femtofarads,
  load_capacitance_ff: Femtofarads,
  max_drive_uw: Microwatts,
}

pub data Amplifier is Json {
  transconductance_na_per_v: NanoampsPerVolt,
  input_capacitance_ff: Femtofarads,
  output_capacitance_ff: Femtofarads,
  swing_mv: Millivolts,  // peak to peak, at whichever pin swings more
}

// The values of one kind of part.
pub trait PartValues: Json + Copy + Equal + Owned { const kind: Kind }
pub Crystal is PartValues { kind = :crystal }
pub Amplifier is PartValues { kind = :amplifier }

pub type Revision = Int where it >= 1

// A part's current values, and how many sets of values it has had. The field is saved as an Int,
// and `stet check` would take its becoming a Revision for a change that loses old data.
pub data Datasheet<T> { revision: Int, values: T } where Revision.of(revision) is not none
pub Datasheet<T: Json> is Json

// Returns the datasheet that follows `current` when an engineer enters `values`. Entering the same
// values again isn't a revision, so a client can safely repeat a request. A part that was deleted
// goes on from the revision that it had then.
pub fn revised<T: Copy + Equal>(
  current: Datasheet<T>?,
  deleted_at: Revision?,
  take values: T,
) -> Datasheet<T> {
  claim result.values == old values
  claim result.revision == match current {
    none => if deleted_at is some(revision) { revision + 1 } else { 1 }
    some(was) => if was.values == old values { was.revision } else { was.revision + 1 }
  }

  was = current else return Datasheet { revision: (deleted_at else 0) + 1, values }
  if was.values == values { was } else { Datasheet { revision: was.revision + 1, values } }
}

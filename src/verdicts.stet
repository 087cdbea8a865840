// Decides whether a pair passes, from its sweep.
import json { Json }
import ./datasheets { Crystal }
import ./sweeps { Point, Sweep }

// How many times over the negative resistance covers the motional resistance.
pub type Margin = Decimal(2)

// Under 1 the circuit can't oscillate at all, so nobody may ask for less.
pub type RequiredMargin = Margin where it >= 1

pub const usual_required_margin: RequiredMargin = 5

// Each figure is the worst in the sweep.
pub data Verdict is Json {
  passes: Bool,
  meets_margin: Bool,
  within_drive: Bool,
  negative_resistance_mohm: Int,
  margin: Margin,
  required_margin: Margin,
  drive_uw: Int,
  max_drive_uw: Int,
}

pub fn judge(sweep: Sweep, required: RequiredMargin) -> Verdict {
  // A pair passes exactly when it meets the margin and keeps to the drive level at every point.
  claim result.passes == (result.meets_margin and result.within_drive)
  claim result.meets_margin == every point in sweep.points {
    100 * point.negative_resistance_mohm >= required.units * sweep.crystal.motional_resistance_mohm
  }

  claim result.within_drive
    == every point in sweep.points { point.drive_uw <= sweep.crystal.max_drive_uw }

  // Whatever factor is asked for, a circuit that can't make up the crystal's losses doesn't pass.
  claim if result.passes {
    every point in sweep.points {
      point.negative_resistance_mohm >= sweep.crystal.motional_resistance_mohm
    }
  }

  // The figures never make a pair look better than it is at any point.
  claim every point in sweep.points {
    result.negative_resistance_mohm <= point.negative_resistance_mohm
      and result.margin.units * sweep.crystal.motional_resistance_mohm
        <= 100 * point.negative_resistance_mohm
      and result.drive_uw >= point.drive_uw
  }

  // Nor worse, since each is that of some point.
  claim any point in sweep.points {
    result.negative_resistance_mohm == point.negative_resistance_mohm
  }

  claim any point in sweep.points { result.drive_uw == point.drive_uw }
  claim is_margin(result.margin, result.negative_resistance_mohm, sweep.crystal)

  // It shows the limits that it judged by, and its answers follow from what it shows.
  claim result.required_margin == required and result.max_drive_uw == sweep.crystal.max_drive_uw
  claim result.meets_margin == (result.margin >= result.required_margin)
  claim result.within_drive == (result.drive_uw <= result.max_drive_uw)

  weakest =
    sweep.points.min_by(point => point.negative_resistance_mohm) else panic("a sweep has a point")
  hottest = sweep.points.max_by(point => point.drive_uw) else panic("a sweep has a point")
  margin = margin_at(sweep, weakest)
  meets_margin = margin >= required
  within_drive = hottest.drive_uw <= sweep.crystal.max_drive_uw

  Verdict {
    passes: meets_margin and within_drive,
    meets_margin,
    within_drive,
    negative_resistance_mohm: weakest.negative_resistance_mohm,
    margin,
    required_margin: required,
    drive_uw: hottest.drive_uw,
    max_drive_uw: sweep.crystal.max_drive_uw,
  }
}

// A sweep passes if each of its points does.
pub fn passes_at(crystal: Crystal, point: Point, required: RequiredMargin) -> Bool {
  claim result
    == (100 * point.negative_resistance_mohm >= required.units * crystal.motional_resistance_mohm
      and point.drive_uw <= crystal.max_drive_uw)

  margin_of(crystal, point) >= required and point.drive_uw <= crystal.max_drive_uw
}

pub fn margin_at(sweep: Sweep, point: Point) -> Margin {
  claim is_margin(result, point.negative_resistance_mohm, sweep.crystal)

  margin_of(sweep.crystal, point)
}

// Rounds down, so that 4.999 doesn't meet a factor of 5.
fn margin_of(crystal: Crystal, point: Point) -> Margin {
  Margin.units(100 * point.negative_resistance_mohm / crystal.motional_resistance_mohm)
}

// The margin is the negative resistance over the motional resistance, to the hundredth at or below.
spec fn is_margin(margin: Margin, negative_resistance_mohm: Int, crystal: Crystal) -> Bool {
  margin.units * crystal.motional_resistance_mohm
    <= 100 * negative_resistance_mohm
    < (margin.units + 1) * crystal.motional_resistance_mohm
}

// The machine's three shafts, as the job gives them. Which trains fit on them is in three parts:
//
// - fit_rule.stet says what it means for a train to fit. Only the proofs read it.
// - fit_check.stet works that out for every row that's printed, and so keeps gears from colliding.
// - search_hints.stet only saves Python time, by telling it which trains are worth trying.
part fit_rule, fit_check, search_hints

import json { Json }
import ./gears { Pair, Teeth, Train }
import ./hands { Direction }
import ./pitch { Pitch }

pub type Millimeters = Decimal(6)
pub type Length = Millimeters where it > 0, "must be above 0"

// How far apart the centers of two shafts can be set. They really reach `max`. If they can't move,
// `min` is that less the play.
pub data Limits { min: Length, max: Length } where min <= max, "has a min that's above its max"

pub data Spacing { drive_to_screw: Limits, drive_to_stud: Limits, stud_to_screw: Limits }

pub data Machine {
  lead: Pitch,  // how far the cutter advances in one turn of the work, with gears of 1 to 1
  module_mm: Length,
  shaft_diameter_mm: Length,
  clearance_mm: Length,  // the least gap between a gear and anything that it mustn't touch
  spacing_mm: Spacing,
  idler: Bool = false,  // whether a train may have three gears
  direction: Direction? = none,
}

Machine is Json { null_is_none = false }

// A distance in halves of a Length's smallest unit, which makes every radius a whole number.
pub type Distance = i128

pub const distance_per_millimeter = 2_000_000

// Where the stud is set: how far its center is from those of the other two shafts.
pub data Stud { from_drive: Distance, from_screw: Distance }

fn to_distance(length: Length) -> Distance { 2 * i128(length.units) }

// The machine's three shafts, and which trains physically fit on them.
//
// Gears are standard spur gears: one with n teeth rolls on a circle of n modules across, and the
// tips of its teeth stand one module beyond that. Each shaft passes through both planes of gears.
import ./gears { Pair, Teeth, Train }
import ./pitch { Pitch }

pub type Millimeters = Decimal(6)
pub type Length = Millimeters where it > 0, "must be above 0"

// How far apart the centers of two shafts can be set.
pub data Limits { min: Length, max: Length } where min <= max, "has a min that's above its max"

pub data Spacing { drive_to_screw: Limits, drive_to_stud: Limits, stud_to_screw: Limits }

pub data Machine {
  lead: Pitch,  // how far the cutter advances in one turn of the work, with gears of 1 to 1
  module_mm: Length,
  shaft_diameter_mm: Length,
  clearance_mm: Length,  // the least gap between a gear and a shaft that it isn't on
  spacing_mm: Spacing,
}

// A distance in halves of a Length's smallest unit, which makes every radius a whole number.
pub type Distance = i128

pub const distance_per_millimeter = 2_000_000

// Where the stud is set: how far its center is from those of the other two shafts.
pub data Stud { from_drive: Distance, from_screw: Distance }

pub spec fn allows(limits: Limits, distance: Int) -> Bool {
  2 * limits.min.units <= distance <= 2 * limits.max.units
}

spec fn rolling_radius(machine: Machine, teeth: Teeth) -> Int { machine.module_mm.units * teeth }

spec fn meshed(machine: Machine, pair: Pair) -> Int {
  rolling_radius(machine, pair.driver) + rolling_radius(machine, pair.driven)
}

// The gap between the tips of a gear's teeth and the surface of a shaft at that distance.
spec fn gap(machine: Machine, teeth: Teeth, distance: Int) -> Int {
  tip_radius = rolling_radius(machine, teeth) + 2 * machine.module_mm.units
  distance - tip_radius - machine.shaft_diameter_mm.units
}

spec fn clears(machine: Machine, teeth: Teeth, distance: Int) -> Bool {
  gap(machine, teeth, distance) >= 2 * machine.clearance_mm.units
}

// Whether the train works with the drive shaft and the lead screw `span` apart.
pub spec fn fits_at(machine: Machine, train: Train, span: Int) -> Bool {
  allows(machine.spacing_mm.drive_to_screw, span) and match train {
    :two(pair) => span == meshed(machine, pair)
      and clears(machine, pair.driver, span)
      and clears(machine, pair.driven, span)
    :four(first, second) => {
      from_drive = meshed(machine, first)
      from_screw = meshed(machine, second)
      allows(machine.spacing_mm.drive_to_stud, from_drive)
        and allows(machine.spacing_mm.stud_to_screw, from_screw)
        // The three shafts form a triangle, which may be flat.
        and span <= from_drive + from_screw
        and from_drive <= span + from_screw
        and from_screw <= span + from_drive
        // Each gear clears the two shafts that it isn't on.
        and clears(machine, first.driver, from_drive)
        and clears(machine, first.driver, span)
        and clears(machine, first.driven, from_drive)
        and clears(machine, first.driven, from_screw)
        and clears(machine, second.driver, from_drive)
        and clears(machine, second.driver, from_screw)
        and clears(machine, second.driven, from_screw)
        and clears(machine, second.driven, span)
    }
  }
}

pub spec fn runs_within(machine: Machine, pair: Pair, limits: Limits) -> Bool {
  distance = meshed(machine, pair)
  allows(limits, distance) and clears(machine, max(pair.driver, pair.driven), distance)
}

// So a search of only the pairs that run within their limits misses no train that fits.
pub proof fn fitting_trains_have_running_pairs(machine: Machine, train: Train, span: Int) {
  require fits_at(machine, train, span)

  claim match train {
    :two(pair) => runs_within(machine, pair, machine.spacing_mm.drive_to_screw)
    :four(first, second) => runs_within(machine, first, machine.spacing_mm.drive_to_stud)
      and runs_within(machine, second, machine.spacing_mm.stud_to_screw)
  }
}

// Whether there's a stud just for four gears, and it's where both pairs mesh. These are the two
// distances that `fits_at` judges.
pub spec fn is_stud_for(machine: Machine, train: Train, stud: Stud?) -> Bool {
  match train {
    :two(_) => stud is none
    :four(first, second) => stud is some(place)
      and place.from_drive == meshed(machine, first)
      and place.from_screw == meshed(machine, second)
  }
}

fn to_distance(length: Length) -> Distance { 2 * i128(length.units) }

// The distance between two shafts at which the pair meshes.
fn Machine.center_distance(self, pair: Pair) -> Distance {
  i128(@module_mm.units) * (pair.driver + pair.driven)
}

// Returns none for a train of two, which has no stud.
pub fn Machine.stud_for(self, train: Train) -> Stud? {
  claim is_stud_for(self, train, result)

  :four(first, second) = train else return none
  Stud { from_drive: @center_distance(first), from_screw: @center_distance(second) }
}

// How near to a gear's center the center of another shaft may be.
fn Machine.room_for(self, teeth: Teeth) -> Distance {
  i128(@module_mm.units) * (teeth + 2) + @shaft_diameter_mm.units + to_distance(@clearance_mm)
}

// Whether the pair can run on two shafts with these limits, whatever is on the third.
pub fn Machine.can_mesh(self, pair: Pair, limits: Limits) -> Bool {
  claim result == runs_within(self, pair, limits)

  distance = @center_distance(pair)
  to_distance(limits.min) <= distance <= to_distance(limits.max)
    and @room_for(pair.driver) <= distance
    and @room_for(pair.driven) <= distance
}

// Returns how far apart to set the drive shaft and the lead screw, or none if the train doesn't
// fit.
pub fn Machine.span_for(self, train: Train) -> Distance? {
  claim if result is some(span) { fits_at(self, train, span) }
  claim if result is none {
    every span: Distance { not fits_at(self, train, span) }
  }

  // The harm: nothing that's accepted has a gear that touches a shaft.
  claim if result is some(span) {
    match train {
      :two(pair) => gap(self, max(pair.driver, pair.driven), span) > 0
      :four(first, second) => gap(self, max(first.driver, second.driven), span) > 0
        and gap(self, second.driver, meshed(self, first)) > 0
        and gap(self, first.driven, meshed(self, second)) > 0
    }
  }

  match train {
    :two(pair) => if @can_mesh(pair, @spacing_mm.drive_to_screw) {
      @center_distance(pair)
    } else {
      none
    }
    :four(first, second) => @span_for_four(first, second)
  }
}

fn Machine.span_for_four(self, first: Pair, second: Pair) -> Distance? {
  if not @can_mesh(first, @spacing_mm.drive_to_stud) { return none }
  if not @can_mesh(second, @spacing_mm.stud_to_screw) { return none }

  from_drive = @center_distance(first)
  from_screw = @center_distance(second)
  if @room_for(second.driver) > from_drive or @room_for(first.driven) > from_screw { return none }

  // Every other test asks for more room, so if the widest span fails, they all do. Gears that clear
  // the shafts also keep each pair shorter than the triangle's other two sides.
  limits = @spacing_mm.drive_to_screw
  span = min(to_distance(limits.max), from_drive + from_screw)
  is_wide_enough = span >= to_distance(limits.min)
    and span >= @room_for(first.driver)
    and span >= @room_for(second.driven)

  if is_wide_enough { span } else { none }
}

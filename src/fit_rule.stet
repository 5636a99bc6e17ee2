// What it means for a train to fit, and what follows from that. None of this runs: fit_check.stet
// works out the same thing in its own way, and is proved to agree.
//
// Gears are standard spur gears: one with n teeth rolls on a circle of n modules across, and the
// tips of its teeth stand one module beyond that. Their roots lie 1.25 modules inside it. Each
// shaft passes through both planes of gears.
part of machine

// Whether the train works with the drive shaft and the lead screw `span` apart.
pub spec fn fits_at(machine: Machine, train: Train, span: Int) -> Bool {
  allows(machine.spacing_mm.drive_to_screw, span) and match train {
    :two(pair) => span == meshed(machine, pair)
      and clears(machine, pair.driver, span)
      and clears(machine, pair.driven, span)
      and any place: Stud { is_out_of_the_way(machine, place, pair, span) }
    :three(ends, idler) => machine.idler
      and fits_with_stud(machine, into_idler(ends, idler), from_idler(ends, idler), span)
      and gap_between(machine, ends, span) >= 2 * machine.clearance_mm.units
    :four(first, second) => fits_with_stud(machine, first, second, span)
  }
}

spec fn fits_with_stud(machine: Machine, first: Pair, second: Pair, span: Int) -> Bool {
  from_drive = meshed(machine, first)
  from_screw = meshed(machine, second)
  allows(machine.spacing_mm.drive_to_stud, from_drive)
    and allows(machine.spacing_mm.stud_to_screw, from_screw)
    and is_triangle(from_drive, from_screw, span)
    // Each gear clears the two shafts that it isn't on.
    and clears(machine, first.driver, from_drive)
    and clears(machine, first.driver, span)
    and clears(machine, first.driven, from_drive)
    and clears(machine, first.driven, from_screw)
    and clears(machine, second.driver, from_drive)
    and clears(machine, second.driver, from_screw)
    and clears(machine, second.driven, from_screw)
    and clears(machine, second.driven, span)
}

// Whether the stud, with no gear on it, can stand there and clear both gears of a train of two.
spec fn is_out_of_the_way(machine: Machine, place: Stud, pair: Pair, span: Int) -> Bool {
  allows(machine.spacing_mm.drive_to_stud, place.from_drive)
    and allows(machine.spacing_mm.stud_to_screw, place.from_screw)
    and is_triangle(place.from_drive, place.from_screw, span)
    and clears(machine, pair.driver, place.from_drive)
    and clears(machine, pair.driven, place.from_screw)
}

// Whether the stud has a setting just for three or four gears, and it's where they mesh. These are
// the two distances that `fits_at` judges.
pub spec fn is_stud_for(machine: Machine, train: Train, stud: Stud?) -> Bool {
  match train {
    :two(_) => stud is none
    :three(ends, idler) => stud is some(place)
      and place.from_drive == meshed(machine, into_idler(ends, idler))
      and place.from_screw == meshed(machine, from_idler(ends, idler))
    :four(first, second) => stud is some(place)
      and place.from_drive == meshed(machine, first)
      and place.from_screw == meshed(machine, second)
  }
}

// Whether the gear is wider across its roots, which is module * (teeth - 2.5), than its own shaft.
pub spec fn has_rim(machine: Machine, teeth: Teeth) -> Bool {
  machine.module_mm.units * (10 * teeth - 25) > 10 * machine.shaft_diameter_mm.units
}

pub spec fn allows(limits: Limits, distance: Int) -> Bool {
  2 * limits.min.units <= distance <= 2 * limits.max.units
}

// The centers of the three shafts form a triangle, which may be flat.
spec fn is_triangle(from_drive: Int, from_screw: Int, span: Int) -> Bool {
  span <= from_drive + from_screw
    and from_drive <= span + from_screw
    and from_screw <= span + from_drive
}

spec fn runs_within(machine: Machine, pair: Pair, limits: Limits) -> Bool {
  distance = meshed(machine, pair)
  allows(limits, distance) and clears(machine, max(pair.driver, pair.driven), distance)
}

spec fn clears(machine: Machine, teeth: Teeth, distance: Int) -> Bool {
  gap(machine, teeth, distance) >= 2 * machine.clearance_mm.units
}

// The gap between the tips of a gear's teeth and the surface of a shaft at that distance.
spec fn gap(machine: Machine, teeth: Teeth, distance: Int) -> Int {
  distance - tip_radius(machine, teeth) - machine.shaft_diameter_mm.units
}

// The gap between the tips of two gears in one plane, whose centers are that far apart.
spec fn gap_between(machine: Machine, pair: Pair, distance: Int) -> Int {
  distance - tip_radius(machine, pair.driver) - tip_radius(machine, pair.driven)
}

spec fn rolling_radius(machine: Machine, teeth: Teeth) -> Int { machine.module_mm.units * teeth }

spec fn tip_radius(machine: Machine, teeth: Teeth) -> Int {
  rolling_radius(machine, teeth) + 2 * machine.module_mm.units
}

spec fn meshed(machine: Machine, pair: Pair) -> Int {
  rolling_radius(machine, pair.driver) + rolling_radius(machine, pair.driven)
}

// The two meshes in a train of three.
spec fn into_idler(ends: Pair, idler: Teeth) -> Pair { Pair { driver: ends.driver, driven: idler } }

spec fn from_idler(ends: Pair, idler: Teeth) -> Pair { Pair { driver: idler, driven: ends.driven } }

// The harm: shafts that can't move stay at their `max`, so a train that fits has to keep its
// clearances there too.
pub proof fn fixed_shafts_keep_clear(machine: Machine, train: Train, span: Int, fixed: Distance) {
  require fits_at(machine, train, span), fixed == 2 * machine.spacing_mm.drive_to_screw.max.units

  claim match train {
    :two(pair) => clears(machine, max(pair.driver, pair.driven), fixed)
    :three(ends, _) => clears(machine, max(ends.driver, ends.driven), fixed)
      and gap_between(machine, ends, fixed) >= 2 * machine.clearance_mm.units
    :four(first, second) => clears(machine, max(first.driver, second.driven), fixed)
  }

  // A stud that's on such a machine at all can reach both shafts.
  claim if train is :two(pair) {
    Spacing { drive_to_stud, stud_to_screw, .. } = machine.spacing_mm
    if fixed <= 2 * (drive_to_stud.max.units + stud_to_screw.max.units) {
      is_out_of_the_way(machine, machine.farthest_stud(fixed), pair, fixed)
    }
  }
}

// The harm: an operator who sets the shafts as far apart as the limits and the gears allow, as the
// plate says to, needs no distance from the chart.
pub proof fn widest_span_fits(machine: Machine, train: Train, span: Int, stud: Stud) {
  require fits_at(machine, train, span), is_stud_for(machine, train, stud)

  claim fits_at(
    machine,
    train,
    min(2 * machine.spacing_mm.drive_to_screw.max.units, stud.from_drive + stud.from_screw),
  )
}

// The machine's three shafts, and which trains physically fit on them.
//
// Gears are standard spur gears: one with n teeth rolls on a circle of n modules across, and the
// tips of its teeth stand one module beyond that. Their roots lie 1.25 modules inside it. Each
// shaft passes through both planes of gears.
import json { Json }
import ./gears { Pair, Teeth, Train }
import ./hands { Direction }
import ./pitch { Pitch }

pub type Millimeters = Decimal(6)
pub type Length = Millimeters where it > 0, "must be above 0"

// How far apart the centers of two shafts can be set. They really reach `max`. If they can't move,
// `min` is that less the play.
pub data Limits { min: Length, max: Length } where min <= max, "has a min that's above its max"

pub data Spacing { drive_to_screw: Limits, drive_to_stud: Limits, stud_to_screw: Limits }

pub data Machine {
  lead: Pitch,  // how far the cutter advances in one turn of the work, with gears of 1 to 1
  module_mm: Length,
  shaft_diameter_mm: Length,
  clearance_mm: Length,  // the least gap between a gear and anything that it mustn't touch
  spacing_mm: Spacing,
  idler: Bool = false,  // whether a train may have three gears
  direction: Direction? = none,
}

Machine is Json { null_is_none = false }

// A distance in halves of a Length's smallest unit, which makes every radius a whole number.
pub type Distance = i128

pub const distance_per_millimeter = 2_000_000

// Where the stud is set: how far its center is from those of the other two shafts.
pub data Stud { from_drive: Distance, from_screw: Distance }

pub spec fn allows(limits: Limits, distance: Int) -> Bool {
  2 * limits.min.units <= distance <= 2 * limits.max.units
}

spec fn rolling_radius(machine: Machine, teeth: Teeth) -> Int { machine.module_mm.units * teeth }

// The two meshes in a train of three.
spec fn into_idler(ends: Pair, idler: Teeth) -> Pair { Pair { driver: ends.driver, driven: idler } }

spec fn from_idler(ends: Pair, idler: Teeth) -> Pair { Pair { driver: idler, driven: ends.driven } }

spec fn meshed(machine: Machine, pair: Pair) -> Int {
  rolling_radius(machine, pair.driver) + rolling_radius(machine, pair.driven)
}

spec fn tip_radius(machine: Machine, teeth: Teeth) -> Int {
  rolling_radius(machine, teeth) + 2 * machine.module_mm.units
}

// The gap between the tips of a gear's teeth and the surface of a shaft at that distance.
spec fn gap(machine: Machine, teeth: Teeth, distance: Int) -> Int {
  distance - tip_radius(machine, teeth) - machine.shaft_diameter_mm.units
}

// The gap between the tips of two gears in one plane, whose centers are that far apart.
spec fn gap_between(machine: Machine, pair: Pair, distance: Int) -> Int {
  distance - tip_radius(machine, pair.driver) - tip_radius(machine, pair.driven)
}

spec fn clears(machine: Machine, teeth: Teeth, distance: Int) -> Bool {
  gap(machine, teeth, distance) >= 2 * machine.clearance_mm.units
}

// Whether the gear is wider across its roots, which is module * (teeth - 2.5), than its own shaft.
pub spec fn has_rim(machine: Machine, teeth: Teeth) -> Bool {
  machine.module_mm.units * (10 * teeth - 25) > 10 * machine.shaft_diameter_mm.units
}

// The centers of the three shafts form a triangle, which may be flat.
spec fn is_triangle(from_drive: Int, from_screw: Int, span: Int) -> Bool {
  span <= from_drive + from_screw
    and from_drive <= span + from_screw
    and from_screw <= span + from_drive
}

spec fn fits_with_stud(machine: Machine, first: Pair, second: Pair, span: Int) -> Bool {
  from_drive = meshed(machine, first)
  from_screw = meshed(machine, second)
  allows(machine.spacing_mm.drive_to_stud, from_drive)
    and allows(machine.spacing_mm.stud_to_screw, from_screw)
    and is_triangle(from_drive, from_screw, span)
    // Each gear clears the two shafts that it isn't on.
    and clears(machine, first.driver, from_drive)
    and clears(machine, first.driver, span)
    and clears(machine, first.driven, from_drive)
    and clears(machine, first.driven, from_screw)
    and clears(machine, second.driver, from_drive)
    and clears(machine, second.driver, from_screw)
    and clears(machine, second.driven, from_screw)
    and clears(machine, second.driven, span)
}

// Whether the stud, with no gear on it, can stand there and clear both gears of a train of two.
spec fn is_out_of_the_way(machine: Machine, place: Stud, pair: Pair, span: Int) -> Bool {
  allows(machine.spacing_mm.drive_to_stud, place.from_drive)
    and allows(machine.spacing_mm.stud_to_screw, place.from_screw)
    and is_triangle(place.from_drive, place.from_screw, span)
    and clears(machine, pair.driver, place.from_drive)
    and clears(machine, pair.driven, place.from_screw)
}

// Whether the train works with the drive shaft and the lead screw `span` apart.
pub spec fn fits_at(machine: Machine, train: Train, span: Int) -> Bool {
  allows(machine.spacing_mm.drive_to_screw, span) and match train {
    :two(pair) => span == meshed(machine, pair)
      and clears(machine, pair.driver, span)
      and clears(machine, pair.driven, span)
      and any place: Stud { is_out_of_the_way(machine, place, pair, span) }
    :three(ends, idler) => machine.idler
      and fits_with_stud(machine, into_idler(ends, idler), from_idler(ends, idler), span)
      and gap_between(machine, ends, span) >= 2 * machine.clearance_mm.units
    :four(first, second) => fits_with_stud(machine, first, second, span)
  }
}

spec fn runs_within(machine: Machine, pair: Pair, limits: Limits) -> Bool {
  distance = meshed(machine, pair)
  allows(limits, distance) and clears(machine, max(pair.driver, pair.driven), distance)
}

// Whether a gear at one end of a train of four can clear the shaft at the other end.
spec fn suits_an_end(machine: Machine, teeth: Teeth) -> Bool {
  clears(machine, teeth, 2 * machine.spacing_mm.drive_to_screw.max.units)
}

pub spec fn runs_first(machine: Machine, pair: Pair) -> Bool {
  runs_within(machine, pair, machine.spacing_mm.drive_to_stud)
    and suits_an_end(machine, pair.driver)
}

pub spec fn runs_second(machine: Machine, pair: Pair) -> Bool {
  runs_within(machine, pair, machine.spacing_mm.stud_to_screw)
    and suits_an_end(machine, pair.driven)
}

// So a search of only the pairs that run within their limits misses no train that fits.
pub proof fn fitting_trains_have_running_pairs(machine: Machine, train: Train, span: Int) {
  require fits_at(machine, train, span)

  claim match train {
    :two(_) => machine.span_for(train) is not none
    :three(ends, idler) =>
      runs_first(machine, into_idler(ends, idler)) and runs_second(machine, from_idler(ends, idler))
    :four(first, second) => runs_first(machine, first) and runs_second(machine, second)
  }
}

// The harm: shafts that can't move stay at their `max`, so a train that fits has to keep its
// clearances there too.
pub proof fn fixed_shafts_keep_clear(machine: Machine, train: Train, span: Int, fixed: Distance) {
  require fits_at(machine, train, span), fixed == 2 * machine.spacing_mm.drive_to_screw.max.units

  claim match train {
    :two(pair) => clears(machine, max(pair.driver, pair.driven), fixed)
    :three(ends, _) => clears(machine, max(ends.driver, ends.driven), fixed)
      and gap_between(machine, ends, fixed) >= 2 * machine.clearance_mm.units
    :four(first, second) => clears(machine, max(first.driver, second.driven), fixed)
  }

  // A stud that's on such a machine at all can reach both shafts.
  claim if train is :two(pair) {
    Spacing { drive_to_stud, stud_to_screw, .. } = machine.spacing_mm
    if fixed <= 2 * (drive_to_stud.max.units + stud_to_screw.max.units) {
      is_out_of_the_way(machine, machine.farthest_stud(fixed), pair, fixed)
    }
  }
}

// The harm: an operator who sets the shafts as far apart as the limits and the gears allow, as the
// plate says to, needs no distance from the chart.
pub proof fn widest_span_fits(machine: Machine, train: Train, span: Int, stud: Stud) {
  require fits_at(machine, train, span), is_stud_for(machine, train, stud)

  claim fits_at(
    machine,
    train,
    min(2 * machine.spacing_mm.drive_to_screw.max.units, stud.from_drive + stud.from_screw),
  )
}

// Whether the stud has a setting just for three or four gears, and it's where they mesh. These are
// the two distances that `fits_at` judges.
pub spec fn is_stud_for(machine: Machine, train: Train, stud: Stud?) -> Bool {
  match train {
    :two(_) => stud is none
    :three(ends, idler) => stud is some(place)
      and place.from_drive == meshed(machine, into_idler(ends, idler))
      and place.from_screw == meshed(machine, from_idler(ends, idler))
    :four(first, second) => stud is some(place)
      and place.from_drive == meshed(machine, first)
      and place.from_screw == meshed(machine, second)
  }
}

fn to_distance(length: Length) -> Distance { 2 * i128(length.units) }

// The distance between two shafts at which the pair meshes.
fn Machine.center_distance(self, pair: Pair) -> Distance {
  i128(@module_mm.units) * (pair.driver + pair.driven)
}

// An idler sits on the stud just as two gears of its size would.
fn pairs_through(ends: Pair, idler: Teeth) -> (Pair, Pair) {
  (Pair { ..ends, driven: idler }, Pair { ..ends, driver: idler })
}

// Returns none for a train of two, which has no gear on the stud.
pub fn Machine.stud_for(self, train: Train) -> Stud? {
  claim is_stud_for(self, train, result)

  (first, second) = match train {
    :two(_) => return none
    :three(ends, idler) => pairs_through(ends, idler)
    :four(first, second) => (first, second)
  }

  Stud { from_drive: @center_distance(first), from_screw: @center_distance(second) }
}

pub fn Machine.can_mount(self, teeth: Teeth) -> Bool {
  claim result == has_rim(self, teeth)

  i128(@module_mm.units) * (2 * teeth - 5) > to_distance(@shaft_diameter_mm)
}

// How near to a gear's center the center of another shaft may be.
fn Machine.room_for(self, teeth: Teeth) -> Distance {
  i128(@module_mm.units) * (teeth + 2) + @shaft_diameter_mm.units + to_distance(@clearance_mm)
}

// How near to each other the centers of two gears in one plane may be, if they aren't to mesh.
fn Machine.room_for_both(self, pair: Pair) -> Distance {
  i128(@module_mm.units) * (pair.driver + pair.driven + 4) + to_distance(@clearance_mm)
}

// Whether the pair can run on two shafts with these limits, whatever is on the third.
fn Machine.can_mesh(self, pair: Pair, limits: Limits) -> Bool {
  claim result == runs_within(self, pair, limits)

  distance = @center_distance(pair)
  to_distance(limits.min) <= distance <= to_distance(limits.max)
    and @room_for(pair.driver) <= distance
    and @room_for(pair.driven) <= distance
}

fn Machine.can_be_at_end(self, teeth: Teeth) -> Bool {
  @room_for(teeth) <= to_distance(@spacing_mm.drive_to_screw.max)
}

pub fn Machine.can_be_first(self, pair: Pair) -> Bool {
  claim result == runs_first(self, pair)

  @can_mesh(pair, @spacing_mm.drive_to_stud) and @can_be_at_end(pair.driver)
}

pub fn Machine.can_be_second(self, pair: Pair) -> Bool {
  claim result == runs_second(self, pair)

  @can_mesh(pair, @spacing_mm.stud_to_screw) and @can_be_at_end(pair.driven)
}

// One pair of a train of four, and what it asks of the other pair: the most teeth that its gear on
// the stud may have, and the fewest that its two gears may have in all.
pub data Half { pair: Pair, max_on_stud: Int, min_teeth: Int }

// Whether the half's two limits admit just the second pairs that make a train which fits.
pub spec fn is_first_half(machine: Machine, half: Half) -> Bool {
  every second: Pair {
    if runs_first(machine, half.pair) and runs_second(machine, second) {
      (machine.span_for(:four(half.pair, second)) is not none)
        == (second.driver <= half.max_on_stud and second.driver + second.driven >= half.min_teeth)
    }
  }
}

pub spec fn is_second_half(machine: Machine, half: Half) -> Bool {
  every first: Pair {
    if runs_first(machine, first) and runs_second(machine, half.pair) {
      (machine.span_for(:four(first, half.pair)) is not none)
        == (first.driven <= half.max_on_stud and first.driver + first.driven >= half.min_teeth)
    }
  }
}

pub fn Machine.first_half(self, pair: Pair) -> Half {
  claim result.pair == pair and is_first_half(self, result)

  @half(pair, on_stud: pair.driven)
}

pub fn Machine.second_half(self, pair: Pair) -> Half {
  claim result.pair == pair and is_second_half(self, result)

  @half(pair, on_stud: pair.driver)
}

fn Machine.half(self, pair: Pair, on_stud: Teeth) -> Half {
  distance = @center_distance(pair)
  max_on_stud = on_stud + (distance - @room_for(on_stud)).floor_div(@module_mm.units)

  // The other pair has to keep its far shaft clear of this gear, and to cover the rest of the span.
  other_distance = max(@room_for(on_stud), to_distance(@spacing_mm.drive_to_screw.min) - distance)
  min_teeth = @teeth_to_reach(other_distance)

  // A limit that no pair can meet is brought into an Int's range, where still none can.
  Half {
    pair,
    max_on_stud: Int(max(max_on_stud, 0)),
    min_teeth: Int(min(min_teeth, 2 * gears.max_teeth + 1)),
  }
}

// The fewest and the most teeth that an idler may have between two given ends.
pub data Idlers { min: Teeth, max: Teeth }

// Returns none if no idler makes a train that fits.
pub fn Machine.idlers_for(self, ends: Pair) -> Idlers? {
  claim every idler: Teeth {
    (@span_for(:three(ends, idler)) is not none)
      == (result is some(idlers) and idlers.min <= idler <= idlers.max)
  }

  if not @idler { return none }

  (least, greatest) = @idler_radii(ends)
  fewest = @teeth_to_reach(least)
  most = @teeth_within(greatest)

  // A larger idler cures nothing else, so if the smallest doesn't fit, none does.
  smallest = try Teeth.of(fewest)
  prove every idler: Teeth {
    (@span_for_three(ends, idler) is not none)
      == (fewest <= idler <= most and @span_for_three(ends, smallest) is not none)
  }

  if @span_for_three(ends, smallest) is none { return none }
  Idlers { min: smallest, max: Teeth(min(most, gears.max_teeth)) }
}

// The least and the greatest radius that an idler may roll on. It has to mesh with both ends, to
// keep them off the stud, and to cover what they leave of the span.
fn Machine.idler_radii(self, ends: Pair) -> (Distance, Distance) {
  Spacing { drive_to_screw, drive_to_stud, stud_to_screw } = @spacing_mm
  driver = i128(@module_mm.units) * ends.driver
  driven = i128(@module_mm.units) * ends.driven
  to_mesh = max(to_distance(drive_to_stud.min) - driver, to_distance(stud_to_screw.min) - driven)
  to_clear = @room_for(ends.driver) - driver
  to_cover = (to_distance(drive_to_screw.min) - driver - driven + 1).floor_div(2)
  greatest = min(to_distance(drive_to_stud.max) - driver, to_distance(stud_to_screw.max) - driven)
  (max(to_mesh, max(to_clear, to_cover)), greatest)
}

// The fewest teeth that gears may have in all, for their radii to add up to that distance or more.
fn Machine.teeth_to_reach(self, distance: Distance) -> i128 { @teeth_within(distance - 1) + 1 }

// The most that they may have, to add up to that distance or less.
fn Machine.teeth_within(self, distance: Distance) -> i128 { distance.floor_div(@module_mm.units) }

// Returns how far apart to set the drive shaft and the lead screw, or none if the train doesn't
// fit.
pub fn Machine.span_for(self, train: Train) -> Distance? {
  claim if result is some(span) { fits_at(self, train, span) }
  claim if result is none {
    every span: Distance { not fits_at(self, train, span) }
  }

  // The harm: nothing that's accepted has a gear that touches a shaft, or ends that jam.
  claim if result is some(span) {
    match train {
      :two(pair) => gap(self, max(pair.driver, pair.driven), span) > 0
      :three(ends, idler) => gap(self, max(ends.driver, ends.driven), span) > 0
        and gap(self, idler, meshed(self, into_idler(ends, idler))) > 0
        and gap(self, idler, meshed(self, from_idler(ends, idler))) > 0
        and gap_between(self, ends, span) > 0
      :four(first, second) => gap(self, max(first.driver, second.driven), span) > 0
        and gap(self, second.driver, meshed(self, first)) > 0
        and gap(self, first.driven, meshed(self, second)) > 0
    }
  }

  match train {
    :two(pair) => @span_for_two(pair)
    :three(ends, idler) => @span_for_three(ends, idler)
    :four(first, second) => @span_for_four(first, second)
  }
}

fn Machine.span_for_two(self, pair: Pair) -> Distance? {
  if not @can_mesh(pair, @spacing_mm.drive_to_screw) { return none }

  span = @center_distance(pair)
  if @can_park_stud(pair, span) { span } else { none }
}

// The stud stays on the machine, so it needs a place even when it has no gear.
fn Machine.can_park_stud(self, pair: Pair, span: Distance) -> Bool {
  Spacing { drive_to_stud, stud_to_screw, .. } = @spacing_mm
  farthest = @farthest_stud(span)
  farthest.from_drive >= max(to_distance(drive_to_stud.min), @room_for(pair.driver))
    and farthest.from_screw >= max(to_distance(stud_to_screw.min), @room_for(pair.driven))
    and farthest.from_drive + farthest.from_screw >= span
}

// No place for the stud is farther from either shaft, so if this one is too near, they all are.
fn Machine.farthest_stud(self, span: Distance) -> Stud {
  from_drive = to_distance(@spacing_mm.drive_to_stud.max)
  from_screw = to_distance(@spacing_mm.stud_to_screw.max)
  Stud {
    from_drive: min(from_drive, from_screw + span),
    from_screw: min(from_screw, from_drive + span),
  }
}

fn Machine.span_for_three(self, ends: Pair, idler: Teeth) -> Distance? {
  if not @idler { return none }

  (first, second) = pairs_through(ends, idler)
  span = try @span_for_four(first, second)
  if span >= @room_for_both(ends) { span } else { none }
}

fn Machine.span_for_four(self, first: Pair, second: Pair) -> Distance? {
  if not @can_mesh(first, @spacing_mm.drive_to_stud) { return none }
  if not @can_mesh(second, @spacing_mm.stud_to_screw) { return none }

  from_drive = @center_distance(first)
  from_screw = @center_distance(second)
  if @room_for(second.driver) > from_drive or @room_for(first.driven) > from_screw { return none }

  // Every other test asks for more room, so if the widest span fails, they all do. Gears that clear
  // the shafts also keep each pair shorter than the triangle's other two sides.
  limits = @spacing_mm.drive_to_screw
  span = min(to_distance(limits.max), from_drive + from_screw)
  is_wide_enough = span >= to_distance(limits.min)
    and span >= @room_for(first.driver)
    and span >= @room_for(second.driven)

  if is_wide_enough { span } else { none }
}

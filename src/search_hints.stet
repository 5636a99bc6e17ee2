// Hints that shorten Python's search, by ruling out trains before their ratios are tried. Each is
// proved to rule out no train that fits. None keeps gears from colliding, since whatever Python
// proposes still has to pass fit_check.stet.
part of machine

// Whether a gear at one end of a train of four can clear the shaft at the other end.
spec fn suits_an_end(machine: Machine, teeth: Teeth) -> Bool {
  clears(machine, teeth, 2 * machine.spacing_mm.drive_to_screw.max.units)
}

pub spec fn runs_first(machine: Machine, pair: Pair) -> Bool {
  runs_within(machine, pair, machine.spacing_mm.drive_to_stud)
    and suits_an_end(machine, pair.driver)
}

pub spec fn runs_second(machine: Machine, pair: Pair) -> Bool {
  runs_within(machine, pair, machine.spacing_mm.stud_to_screw)
    and suits_an_end(machine, pair.driven)
}

// So a search of only the pairs that run within their limits misses no train that fits and has a
// gear on the stud.
pub proof fn fitting_trains_have_running_pairs(machine: Machine, train: Train, span: Int) {
  require fits_at(machine, train, span)

  claim if train is :three(ends, idler) {
    runs_first(machine, into_idler(ends, idler)) and runs_second(machine, from_idler(ends, idler))
  }

  claim if train is :four(first, second) {
    runs_first(machine, first) and runs_second(machine, second)
  }
}

fn Machine.can_be_at_end(self, teeth: Teeth) -> Bool {
  @room_for(teeth) <= to_distance(@spacing_mm.drive_to_screw.max)
}

pub fn Machine.can_be_first(self, pair: Pair) -> Bool {
  claim result == runs_first(self, pair)

  @can_mesh(pair, @spacing_mm.drive_to_stud) and @can_be_at_end(pair.driver)
}

pub fn Machine.can_be_second(self, pair: Pair) -> Bool {
  claim result == runs_second(self, pair)

  @can_mesh(pair, @spacing_mm.stud_to_screw) and @can_be_at_end(pair.driven)
}

// One pair of a train of four, and what it asks of the other pair: the most teeth that its gear on
// the stud may have, and the fewest that its two gears may have in all.
pub data Half { pair: Pair, max_on_stud: Int, min_teeth: Int }

// Whether the half's two limits admit just the second pairs that make a train which fits.
pub spec fn is_first_half(machine: Machine, half: Half) -> Bool {
  every second: Pair {
    if runs_first(machine, half.pair) and runs_second(machine, second) {
      (machine.span_for(:four(half.pair, second)) is not none)
        == (second.driver <= half.max_on_stud and second.driver + second.driven >= half.min_teeth)
    }
  }
}

pub spec fn is_second_half(machine: Machine, half: Half) -> Bool {
  every first: Pair {
    if runs_first(machine, first) and runs_second(machine, half.pair) {
      (machine.span_for(:four(first, half.pair)) is not none)
        == (first.driven <= half.max_on_stud and first.driver + first.driven >= half.min_teeth)
    }
  }
}

pub fn Machine.first_half(self, pair: Pair) -> Half {
  claim result.pair == pair and is_first_half(self, result)

  @half(pair, on_stud: pair.driven)
}

pub fn Machine.second_half(self, pair: Pair) -> Half {
  claim result.pair == pair and is_second_half(self, result)

  @half(pair, on_stud: pair.driver)
}

fn Machine.half(self, pair: Pair, on_stud: Teeth) -> Half {
  distance = @center_distance(pair)
  max_on_stud = on_stud + (distance - @room_for(on_stud)).floor_div(@module_mm.units)

  // The other pair has to keep its far shaft clear of this gear, and to cover the rest of the span.
  other_distance = max(@room_for(on_stud), to_distance(@spacing_mm.drive_to_screw.min) - distance)
  min_teeth = @teeth_to_reach(other_distance)

  // A limit that no pair can meet is brought into an Int's range, where still none can.
  Half {
    pair,
    max_on_stud: Int(max(max_on_stud, 0)),
    min_teeth: Int(min(min_teeth, 2 * gears.max_teeth + 1)),
  }
}

// The fewest and the most teeth that an idler may have between two given ends.
pub data Idlers { min: Teeth, max: Teeth }

// Returns none if no idler makes a train that fits.
pub fn Machine.idlers_for(self, ends: Pair) -> Idlers? {
  claim every idler: Teeth {
    (@span_for(:three(ends, idler)) is not none)
      == (result is some(idlers) and idlers.min <= idler <= idlers.max)
  }

  if not @idler { return none }

  (least, greatest) = @idler_radii(ends)
  fewest = @teeth_to_reach(least)
  most = @teeth_within(greatest)

  // A larger idler cures nothing else, so if the smallest doesn't fit, none does.
  smallest = try Teeth.of(fewest)
  prove every idler: Teeth {
    (@span_for_three(ends, idler) is not none)
      == (fewest <= idler <= most and @span_for_three(ends, smallest) is not none)
  }

  if @span_for_three(ends, smallest) is none { return none }
  Idlers { min: smallest, max: Teeth(min(most, gears.max_teeth)) }
}

// The least and the greatest radius that an idler may roll on. It has to mesh with both ends, to
// keep them off the stud, and to cover what they leave of the span.
fn Machine.idler_radii(self, ends: Pair) -> (Distance, Distance) {
  Spacing { drive_to_screw, drive_to_stud, stud_to_screw } = @spacing_mm
  driver = i128(@module_mm.units) * ends.driver
  driven = i128(@module_mm.units) * ends.driven
  to_mesh = max(to_distance(drive_to_stud.min) - driver, to_distance(stud_to_screw.min) - driven)
  to_clear = @room_for(ends.driver) - driver
  to_cover = (to_distance(drive_to_screw.min) - driver - driven + 1).floor_div(2)
  greatest = min(to_distance(drive_to_stud.max) - driver, to_distance(stud_to_screw.max) - driven)
  (max(to_mesh, max(to_clear, to_cover)), greatest)
}

// The fewest teeth that gears may have in all, for their radii to add up to that distance or more.
fn Machine.teeth_to_reach(self, distance: Distance) -> i128 { @teeth_within(distance - 1) + 1 }

// The most that they may have, to add up to that distance or less.
fn Machine.teeth_within(self, distance: Distance) -> i128 { distance.floor_div(@module_mm.units) }

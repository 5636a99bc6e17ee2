// The check that keeps gears from colliding. Every row of the chart and the plate has passed
// `span_for`, which is proved to accept just the trains that fit by fit_rule.stet.
part of machine

// Returns how far apart to set the drive shaft and the lead screw, or none if the train doesn't
// fit.
pub fn Machine.span_for(self, train: Train) -> Distance? {
  claim if result is some(span) { fits_at(self, train, span) }
  claim if result is none {
    every span: Distance { not fits_at(self, train, span) }
  }

  // The harm: nothing that's accepted has a gear that touches a shaft, or ends that jam.
  claim if result is some(span) {
    match train {
      :two(pair) => gap(self, max(pair.driver, pair.driven), span) > 0
      :three(ends, idler) => gap(self, max(ends.driver, ends.driven), span) > 0
        and gap(self, idler, meshed(self, into_idler(ends, idler))) > 0
        and gap(self, idler, meshed(self, from_idler(ends, idler))) > 0
        and gap_between(self, ends, span) > 0
      :four(first, second) => gap(self, max(first.driver, second.driven), span) > 0
        and gap(self, second.driver, meshed(self, first)) > 0
        and gap(self, first.driven, meshed(self, second)) > 0
    }
  }

  match train {
    :two(pair) => @span_for_two(pair)
    :three(ends, idler) => @span_for_three(ends, idler)
    :four(first, second) => @span_for_four(first, second)
  }
}

fn Machine.span_for_two(self, pair: Pair) -> Distance? {
  if not @can_mesh(pair, @spacing_mm.drive_to_screw) { return none }

  span = @center_distance(pair)
  if @can_park_stud(pair, span) { span } else { none }
}

// The stud stays on the machine, so it needs a place even when it has no gear.
fn Machine.can_park_stud(self, pair: Pair, span: Distance) -> Bool {
  Spacing { drive_to_stud, stud_to_screw, .. } = @spacing_mm
  farthest = @farthest_stud(span)
  farthest.from_drive >= max(to_distance(drive_to_stud.min), @room_for(pair.driver))
    and farthest.from_screw >= max(to_distance(stud_to_screw.min), @room_for(pair.driven))
    and farthest.from_drive + farthest.from_screw >= span
}

// No place for the stud is farther from either shaft, so if this one is too near, they all are.
fn Machine.farthest_stud(self, span: Distance) -> Stud {
  from_drive = to_distance(@spacing_mm.drive_to_stud.max)
  from_screw = to_distance(@spacing_mm.stud_to_screw.max)
  Stud {
    from_drive: min(from_drive, from_screw + span),
    from_screw: min(from_screw, from_drive + span),
  }
}

fn Machine.span_for_three(self, ends: Pair, idler: Teeth) -> Distance? {
  if not @idler { return none }

  (first, second) = pairs_through(ends, idler)
  span = try @span_for_four(first, second)
  if span >= @room_for_both(ends) { span } else { none }
}

fn Machine.span_for_four(self, first: Pair, second: Pair) -> Distance? {
  if not @can_mesh(first, @spacing_mm.drive_to_stud) { return none }
  if not @can_mesh(second, @spacing_mm.stud_to_screw) { return none }

  from_drive = @center_distance(first)
  from_screw = @center_distance(second)
  if @room_for(second.driver) > from_drive or @room_for(first.driven) > from_screw { return none }

  // Every other test asks for more room, so if the widest span fails, they all do. Gears that clear
  // the shafts also keep each pair shorter than the triangle's other two sides.
  limits = @spacing_mm.drive_to_screw
  span = min(to_distance(limits.max), from_drive + from_screw)
  is_wide_enough = span >= to_distance(limits.min)
    and span >= @room_for(first.driver)
    and span >= @room_for(second.driven)

  if is_wide_enough { span } else { none }
}

// Returns none for a train of two, which has no gear on the stud.
pub fn Machine.stud_for(self, train: Train) -> Stud? {
  claim is_stud_for(self, train, result)

  (first, second) = match train {
    :two(_) => return none
    :three(ends, idler) => pairs_through(ends, idler)
    :four(first, second) => (first, second)
  }

  Stud { from_drive: @center_distance(first), from_screw: @center_distance(second) }
}

pub fn Machine.can_mount(self, teeth: Teeth) -> Bool {
  claim result == has_rim(self, teeth)

  i128(@module_mm.units) * (2 * teeth - 5) > to_distance(@shaft_diameter_mm)
}

// Whether the pair can run on two shafts with these limits, whatever is on the third.
fn Machine.can_mesh(self, pair: Pair, limits: Limits) -> Bool {
  claim result == runs_within(self, pair, limits)

  distance = @center_distance(pair)
  to_distance(limits.min) <= distance <= to_distance(limits.max)
    and @room_for(pair.driver) <= distance
    and @room_for(pair.driven) <= distance
}

// The distance between two shafts at which the pair meshes.
fn Machine.center_distance(self, pair: Pair) -> Distance {
  i128(@module_mm.units) * (pair.driver + pair.driven)
}

// An idler sits on the stud just as two gears of its size would.
fn pairs_through(ends: Pair, idler: Teeth) -> (Pair, Pair) {
  (Pair { ..ends, driven: idler }, Pair { ..ends, driver: idler })
}

// How near to a gear's center the center of another shaft may be.
fn Machine.room_for(self, teeth: Teeth) -> Distance {
  i128(@module_mm.units) * (teeth + 2) + @shaft_diameter_mm.units + to_distance(@clearance_mm)
}

// How near to each other the centers of two gears in one plane may be, if they aren't to mesh.
fn Machine.room_for_both(self, pair: Pair) -> Distance {
  i128(@module_mm.units) * (pair.driver + pair.driven + 4) + to_distance(@clearance_mm)
}

// Which way the lead screw turns, and so whether a train cuts a right-hand or a left-hand thread.
import ./gears { Train }

pub type Hand = right | left

pub data Direction {
  stud_cuts: Hand,  // what three or four gears cut with the reverser forward, or with none
  reverser: Bool,
}

// How the reverser is set.
pub type Lever = forward | reverse

// Two gears have one mesh fewer than three or four, which swaps the hand, as reversing does.
pub spec fn cuts(direction: Direction, hand: Hand, uses_stud: Bool, is_reversed: Bool) -> Bool {
  swaps = (if uses_stud { 0 } else { 1 }) + (if is_reversed { 1 } else { 0 })
  (hand == direction.stud_cuts) == (swaps % 2 == 0)
}

// With no direction, it's left to the operator to get the hand right.
pub spec fn can_cut(direction: Direction?, hand: Hand, train: Train) -> Bool {
  known = direction else return true
  known.reverser or cuts(known, hand, uses_stud: train is not :two(_), is_reversed: false)
}

// Whether there's a setting just if the job tells of a reverser, and the train then cuts the hand.
pub spec fn is_lever_for(direction: Direction?, hand: Hand, train: Train, lever: Lever?) -> Bool {
  known = direction else return lever is none
  (lever is not none) == known.reverser
    and cuts(known, hand, uses_stud: train is not :two(_), is_reversed: lever == :reverse)
}

// The trains that a thread may have: those of two gears, and those of three or four.
pub data Routes { direct: Bool, by_stud: Bool }

pub fn Routes.allow(self, train: Train) -> Bool {
  if train is :two(_) { @direct } else { @by_stud }
}

pub fn routes_for(direction: Direction?, hand: Hand) -> Routes {
  claim every train: Train { result.allow(train) == can_cut(direction, hand, train) }

  if direction is some(known) and not known.reverser {
    Routes { direct: hand != known.stud_cuts, by_stud: hand == known.stud_cuts }
  } else {
    Routes { direct: true, by_stud: true }
  }
}

// Returns none unless the job tells of a reverser.
pub fn lever_for(direction: Direction?, hand: Hand, train: Train) -> Lever? {
  claim if can_cut(direction, hand, train) { is_lever_for(direction, hand, train, result) }

  known = try direction
  if not known.reverser { return none }

  is_forward = if train is :two(_) { hand != known.stud_cuts } else { hand == known.stud_cuts }
  if is_forward { :forward } else { :reverse }
}

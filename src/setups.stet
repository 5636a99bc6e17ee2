// The check that stands between the matcher's answers and the chart. Nothing can be proved about
// Python, so a train that it proposes becomes a Setup only by passing this.
import ./gears { Teeth, Train }
import ./hands { Lever }
import ./machine { Distance, Machine, Stud }
import ./threads { Cut, Thread }

pub data Setup {
  train: Train,
  span: Distance,  // from the drive shaft to the lead screw
  stud: Stud?,
  reverser: Lever?,
  cut: Cut,
}

pub spec fn can_cut(train: Train, lathe: Machine, inventory: [Teeth], thread: Thread) -> Bool {
  gears.can_supply(inventory, train)
    and threads.is_within_tolerance(lathe.lead, thread, train)
    and hands.can_cut(lathe.direction, thread.wanted_hand(), train)
    and any span: Distance { machine.fits_at(lathe, train, span) }
}

pub spec fn is_sound(setup: Setup, lathe: Machine, inventory: [Teeth], thread: Thread) -> Bool {
  gears.can_supply(inventory, setup.train)
    and machine.fits_at(lathe, setup.train, setup.span)
    and machine.is_stud_for(lathe, setup.train, setup.stud)
    and hands.is_lever_for(lathe.direction, thread.wanted_hand(), setup.train, setup.reverser)
    and threads.is_pitch_of(setup.cut.pitch, lathe.lead, setup.train)
    and threads.is_within_tolerance(lathe.lead, thread, setup.train)
    and threads.is_error_of(setup.cut.error, lathe.lead, thread, setup.train)
    and threads.is_error_in_100(setup.cut.error_in_100, lathe.lead, thread, setup.train)
    and (setup.cut.accuracy is :exact) == threads.has_equal_ratios(lathe.lead, thread, setup.train)
}

// The matcher gave an answer that breaks a rule, which is a bug in it.
pub data WrongAnswer {}

pub fn checked(train: Train, lathe: Machine, inventory: [Teeth], thread: Thread) -> Setup {
  claim succeeds == can_cut(train, lathe, inventory, thread)
  claim if succeeds {
    result.train == train and is_sound(result, lathe, inventory, thread)
  }

  // The harm: an operator is never told to put the stud where the machine can't hold it.
  claim if succeeds and result.stud is some(stud) {
    machine.allows(lathe.spacing_mm.drive_to_stud, stud.from_drive)
      and machine.allows(lathe.spacing_mm.stud_to_screw, stud.from_screw)
      and (stud.from_drive - stud.from_screw).abs()
        < result.span
        <= stud.from_drive + stud.from_screw
  }

  if not train.is_in_stock(inventory) { fail WrongAnswer {} }
  span = lathe.span_for(train) else fail WrongAnswer {}
  cut = thread.cut_with(lathe.lead, train) else fail WrongAnswer {}
  hand = thread.wanted_hand()
  if not hands.routes_for(lathe.direction, hand).allow(train) { fail WrongAnswer {} }
  reverser = hands.lever_for(lathe.direction, hand, train)
  Setup { train, span, stud: lathe.stud_for(train), reverser, cut }
}

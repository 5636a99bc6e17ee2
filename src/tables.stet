// What the chart and the plate share. Each thread becomes a row, with a cell for every Column, and
// each page prints the columns that it chooses.
import big
import unicode
import ./gears { Train }
import ./hands { Direction, Lever }
import ./machine { Distance, Machine, Stud }
import ./numerals { number_in, spells }
import ./plans { Plan }
import ./setups { Setup }
import ./threads { Fraction, Thread }

// A row's cells are found by their columns' positions here, so `row` lists them in this order.
pub table Column | title: Str    | align: unicode.Align {
  thread         | "Thread"      | :left
  pitch          | "Pitch"       | :left
  hand           | "Hand"        | :left
  length         | "Length"      | :right
  accuracy       | "Match"       | :left
  a              | "A"           | :right
  b              | "B"           | :right
  c              | "C"           | :right
  d              | "D"           | :right
  cuts           | "Cuts"        | :right
  error          | "Error"       | :right
  drive_to_stud  | "Drive-stud"  | :right
  stud_to_screw  | "Stud-screw"  | :right
  drive_to_screw | "Drive-screw" | :right
  error_in_100   | "Error"       | :right
  reverser       | "Reverser"    | :left
}

// Whether the word has six places, and stands for the fraction's size, rounded in that way.
spec fn rounds(word: [u8], value: Fraction, rounding: Round) -> Bool {
  size = max(value.numerator.value(), -value.numerator.value())
  number_in(word) is some(shown)
    and shown.bottom == 1_000_000
    and big.is_rounded_quotient(shown.top, size * 1_000_000, value.denominator.value(), rounding)
}

spec fn shows_error(word: [u8], error: Fraction) -> Bool {
  if error.numerator.value() == 0 { return word == "0" }
  word.size > 0
    and word[0] == (if error.numerator.value() > 0 { '+' } else { '-' })
    and rounds(word[1..], error, :up)
}

spec fn shows_distance(word: [u8], distance: Int) -> Bool { spells(word, distance, 2_000_000) }

// What's under a column's title, which is nothing if the row ends before it.
pub spec fn under(cells: [Text], column: Column) -> [u8] {
  if Int(column) < cells.size { cells[Int(column)].bytes } else { [] }
}

spec fn shows_gears(cells: [Text], train: Train) -> Bool {
  match train {
    :two(pair) => under(cells, :a) == decimal(pair.driver)
      and under(cells, :b) == "-"
      and under(cells, :c) == "-"
      and under(cells, :d) == decimal(pair.driven)
    :three(ends, idler) => under(cells, :a) == decimal(ends.driver)
      and under(cells, :b) == decimal(idler)
      and under(cells, :c) == "-"
      and under(cells, :d) == decimal(ends.driven)
    :four(first, second) => under(cells, :a) == decimal(first.driver)
      and under(cells, :b) == decimal(first.driven)
      and under(cells, :c) == decimal(second.driver)
      and under(cells, :d) == decimal(second.driven)
  }
}

spec fn shows_stud(cells: [Text], stud: Stud?) -> Bool {
  place =
    stud else return under(cells, :drive_to_stud) == "-" and under(cells, :stud_to_screw) == "-"
  shows_distance(under(cells, :drive_to_stud), place.from_drive)
    and shows_distance(under(cells, :stud_to_screw), place.from_screw)
}

spec fn shows_lever(cells: [Text], lever: Lever?) -> Bool {
  position = lever else return under(cells, :reverser) == ""
  under(cells, :reverser) == (if position is :forward { "forward" } else { "reverse" })
}

spec fn shows_setup(cells: [Text], found: Setup?) -> Bool {
  setup = found else return under(cells, :accuracy) == "missing" and cells.size == Int(Column.a)
  under(cells, :accuracy) == (if setup.cut.accuracy is :exact { "exact" } else { "approximate" })
    and shows_gears(cells, setup.train)
    and rounds(under(cells, :cuts), setup.cut.pitch, :half_up)
    and shows_error(under(cells, :error), setup.cut.error)
    and shows_error(under(cells, :error_in_100), setup.cut.error_in_100)
    and shows_stud(cells, setup.stud)
    and shows_distance(under(cells, :drive_to_screw), setup.span)
    and shows_lever(cells, setup.reverser)
}

spec fn shows(cells: [Text], thread: Thread, found: Setup?) -> Bool {
  under(cells, :thread) == thread.name
    and under(cells, :pitch) == thread.pitch.written
    and under(cells, :hand) == (if thread.hand == :left { "left" } else { "right" })
    and spells(under(cells, :length), thread.length_mm.units, 1_000_000)
    and shows_setup(cells, found)
}

// Whether an operator who has only these words of a row, and does as they say, cuts that hand.
pub spec fn cuts_hand_shown(direction: Direction, hand: [u8], b: [u8], reverser: [u8]) -> Bool {
  (usual, other): (Str, Str) = if direction.stud_cuts is :right {
    ("right", "left")
  } else {
    ("left", "right")
  }

  has_two_gears = b == "-"
  (forward, reversed) = if has_two_gears { (other, usual) } else { (usual, other) }
  if direction.reverser and reverser != "forward" {
    reverser == "reverse" and hand == reversed
  } else {
    hand == forward
  }
}

pub fn rows(plan: Plan, with_missing: Bool = true) -> List<List<Text>> {
  spec indexes =
    range_list(0, plan.setups.size).filter(index => with_missing or plan.setups[index] is not none)
  claim result.size == indexes.size and every at, index in indexes {
    shows(result[at], plan.job.threads[index], plan.setups[index])
  }

  // The harm: no row has the operator scrap the work by cutting the other hand.
  claim every cells in result {
    if plan.job.machine.direction is some(direction) and under(cells, :accuracy) != "missing" {
      cuts_hand_shown(direction, under(cells, :hand), under(cells, :b), under(cells, :reverser))
    }
  }

  var listed = List<List<Text>>()
  for index, setup in plan.setups {
    if with_missing or setup is not none { listed.push(row(plan.job.threads[index], setup)) }
  }

  listed
}

// A missing thread's row ends after `accuracy`. The cells have to be in the order of Column.
fn row(thread: Thread, found: Setup?) -> List<Text> {
  proved require if found is some(setup) {
    setup.cut.pitch.denominator.value() > 0
      and setup.cut.error.denominator.value() > 0
      and setup.cut.error_in_100.denominator.value() > 0
  }

  claim shows(result, thread, found)

  length = numerals.shortest(thread.length_mm.units, 6)
  wanted: List<Text> = [thread.name, "{thread.pitch}", thread.wanted_hand().name, length]
  setup = found else return wanted + ["missing"]

  wanted
    + [setup.cut.accuracy.name]
    + gear_cells(setup.train)
    + [rounded_text(setup.cut.pitch, :half_up), error_text(setup.cut.error)]
    + stud_cells(setup.stud)
    + [distance_text(setup.span), error_text(setup.cut.error_in_100), setup.reverser?.name else ""]
}

// A train of two has no gear on the stud, so its gears are A and D.
fn gear_cells(train: Train) -> List<Text> {
  match train {
    :two(pair) => ["{pair.driver}", "-", "-", "{pair.driven}"]
    :three(ends, idler) => ["{ends.driver}", "{idler}", "-", "{ends.driven}"]
    :four(first, second) => [
      "{first.driver}",
      "{first.driven}",
      "{second.driver}",
      "{second.driven}",
    ]
  }
}

fn stud_cells(stud: Stud?) -> List<Text> {
  place = stud else return ["-", "-"]
  [distance_text(place.from_drive), distance_text(place.from_screw)]
}

// An error is rounded away from zero, so that it never looks smaller than it is.
fn error_text(error: Fraction) -> Text {
  claim if error.denominator.value() > 0 { shows_error(result, error) }

  if error.numerator.is_zero() { return "0" }
  "{if error.numerator.negative { "-" } else { "+" }}{rounded_text(error, :up)}"
}

// A Distance counts halves of a millionth, so seven places show it exactly.
fn distance_text(distance: Distance) -> Text {
  claim shows_distance(result, distance)

  numerals.shortest(5 * distance, 7)
}

// Writes six places, and no sign.
fn rounded_text(value: Fraction, rounding: Round) -> Text {
  claim if value.denominator.value() > 0 { rounds(result, value, rounding) }

  scaled = value.numerator.abs().mul_int(1_000_000)
  units = scaled.div_rounded(value.denominator, rounding) else panic("a denominator is above 0")
  numerals.fixed(units, 6)
}

// Returns those of the wanted columns that mean something on a machine with that direction.
pub fn columns_for(wanted: [Column], direction: Direction?) -> List<Column> {
  wanted.filter(column => column.applies_to(direction))
}

fn Column.applies_to(self, direction: Direction?) -> Bool {
  // The harm: nothing that the operator has to set is left off the page.
  claim result
    or (self is :hand and direction is none)
    or (self is :reverser and direction?.reverser != true)

  match self {
    :hand => direction is not none
    :reverser => direction is some(known) and known.reverser
    else => true
  }
}

pub fn cells_under(columns: [Column], cells: [Text]) -> List<Text> {
  claim result.size == columns.size
    and every at, column in columns { under(cells, column) == result[at] }

  columns.map(column => if Int(column) < cells.size { cells[Int(column)] } else { "" })
}

// Each row has a cell for each of these columns.
pub fn lay_out(columns: [Column], printed: [List<Text>]) -> Text {
  titles = columns.map(column => Text(column.title))
  unicode.format_table([titles] + printed, columns.map(column => column.align))
}

// The lines that begin the legend of either page.
pub fn gear_legend(lathe: Machine) -> Text {
  var text = "A is on the drive shaft, B and C are on the stud, and D is on the lead screw.\n"
  if lathe.idler {
    text.add("B without C is an idler, which meshes with both A and D.\n")
  }

  if lathe.direction is none {
    others = if lathe.idler { "three or four" } else { "four" }
    text.add("Two gears turn the screw the other way from {others}, so set the reverser to suit.\n")
  }

  text
}

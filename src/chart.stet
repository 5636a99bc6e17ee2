// The setup chart, as plain text.
import big { Integer }
import unicode
import ./advice { Advice }
import ./gears { Train }
import ./machine { Distance, Stud }
import ./numerals
import ./plans { Plan }
import ./setups { Setup }
import ./threads { Fraction, Thread }

table Column     | title: Str    | align: unicode.Align {
  thread         | "Thread"      | :left
  pitch          | "Pitch"       | :left
  length         | "Length"      | :right
  accuracy       | "Match"       | :left
  a              | "A"           | :right
  b              | "B"           | :right
  c              | "C"           | :right
  d              | "D"           | :right
  cuts           | "Cuts"        | :right
  error          | "Error"       | :right
  drive_to_stud  | "Drive-stud"  | :right
  stud_to_screw  | "Stud-screw"  | :right
  drive_to_screw | "Drive-screw" | :right
}

const legend = """
  A is on the drive shaft, B and C are on the stud, and D is on the lead screw.
  Two gears turn the screw the other way from four, so set the reverser to suit.
  Lengths are in mm. Error is over the whole length, and + means too long.
  """

pub fn render(plan: Plan, recommended: Advice?) -> Text {
  heading = "Setup chart for a lead of {plan.job.machine.lead}\n"
  [heading, tabulate(rows(plan)), advice_text(plan, recommended), "{legend}\n"].join("\n")
}

fn advice_text(plan: Plan, recommended: Advice?) -> Text {
  missing = plan.missing_threads().size
  if missing == 0 { return "No thread is missing, so no extra gear is needed.\n" }

  summary = "{missing.with_noun("thread is", "threads are")} missing."
  best = recommended else return "{summary} No single extra gear would help.\n"
  gear = "one {if plan.job.gears.has(best.extra) { "more" } else { "new" }} {best.extra}-tooth gear"
  gained = tabulate(rows(best.plan, with_missing: false))
  "{summary} Add {gear} to make {best.plan.possible_count()} possible:\n\n{gained}"
}

fn rows(plan: Plan, with_missing: Bool = true) -> List<List<Text>> {
  var listed = List<List<Text>>()
  for index, setup in plan.setups {
    if with_missing or setup is not none { listed.push(row(plan.job.threads[index], setup)) }
  }

  listed
}

fn tabulate(body: [List<Text>]) -> Text {
  titles = Column.all.map(column => Text(column.title))
  unicode.format_table([titles] + body, Column.all.map(column => column.align))
}

fn row(thread: Thread, found: Setup?) -> List<Text> {
  length = numerals.shortest(thread.length_mm.units, 6)
  wanted: List<Text> = [thread.name, "{thread.pitch}", length]
  setup = found else return wanted + ["missing"]

  wanted
    + [setup.cut.accuracy.name]
    + gear_cells(setup.train)
    + [rounded_text(setup.cut.pitch, :half_up), error_text(setup.cut.error)]
    + stud_cells(setup.stud)
    + [distance_text(setup.span)]
}

// A train of two has no stud, so its gears are A and D.
fn gear_cells(train: Train) -> List<Text> {
  match train {
    :two(pair) => ["{pair.driver}", "-", "-", "{pair.driven}"]
    :four(first, second) => [
      "{first.driver}",
      "{first.driven}",
      "{second.driver}",
      "{second.driven}",
    ]
  }
}

fn stud_cells(stud: Stud?) -> List<Text> {
  place = stud else return ["-", "-"]
  [distance_text(place.from_drive), distance_text(place.from_screw)]
}

// An error is rounded away from zero, so that it never looks smaller than it is.
fn error_text(error: Fraction) -> Text {
  if error.numerator.is_zero() { return "0" }
  "{if error.numerator.negative { "-" } else { "+" }}{rounded_text(error, :up)}"
}

// A Distance counts halves of a millionth, so seven places show it exactly.
fn distance_text(distance: Distance) -> Text { numerals.shortest(5 * distance, 7) }

// Writes six places, and no sign.
fn rounded_text(value: Fraction, rounding: Round) -> Text {
  scaled = value.numerator.abs().mul_int(1_000_000)
  units = scaled.div_rounded(value.denominator, rounding) else panic("a denominator is above 0")
  numerals.fixed(units, 6)
}

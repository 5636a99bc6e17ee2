// The plate for the gear cover, which is a few columns of the rows for the chart's first table.
import ./machine { Machine }
import ./plans { Plan }
import ./tables {
  Column, cells_under, columns_for, cuts_hand_shown, gear_legend, lay_out, rows, under,
}

// Whether the plate's row has what the chart's has, under each of the plate's columns.
spec fn is_copy(printed: [Text], columns: [Column], cells: [Text]) -> Bool {
  printed.size == columns.size
    and every at, column in columns { under(cells, column) == printed[at] }
}

// What an operator finds under a title, which is nothing if the plate has no such column.
spec fn on_plate(printed: [Text], columns: [Column], column: Column) -> [u8] {
  if columns.find(column) is some(at) and at < printed.size { printed[at].bytes } else { [] }
}

// Whether the columns tell an operator which thread a row is for, all that has to be set, and the
// error just if some row has one.
spec fn are_enough(columns: [Column], plan: Plan) -> Bool {
  columns.has(:pitch)
    and columns.has(:accuracy)
    and columns.has(:a)
    and columns.has(:b)
    and columns.has(:c)
    and columns.has(:d)
    and columns.has(:error_in_100) == (plans.threads_cut_exactly(plan) < plans.threads_cut(plan))
    and if plan.job.machine.direction is some(direction) {
      columns.has(:hand)
        and if direction.reverser and plans.threads_cut(plan) > 0 { columns.has(:reverser) }
    }
}

pub fn render(plan: Plan) -> Text {
  heading = "Change gears for a lead of {plan.job.machine.lead}\n"
  columns = plate_columns(plan)
  [
    heading,
    lay_out(columns, plate_rows(plan, columns)),
    plate_legend(plan.job.machine, columns),
  ].join("\n")
}

fn plate_legend(lathe: Machine, columns: [Column]) -> Text {
  var text = gear_legend(lathe)
  if lathe.spacing_mm.drive_to_screw.min < lathe.spacing_mm.drive_to_screw.max {
    text.add(
      "With gears on the stud, set A and D as far apart as the machine and the gears allow.\n"
    )
  }

  if columns.has(:error_in_100) {
    text.add("Error is in mm for each 100 mm of thread, and + means too long.\n")
  }

  text
}

fn plate_columns(plan: Plan) -> List<Column> {
  claim are_enough(result, plan)

  var wanted: List<Column> = [:pitch, :hand, :accuracy, :a, :b, :c, :d]
  if plan.exact_count() < plan.possible_count() { wanted.push(:error_in_100) }

  // With a reverser, the same gears cut either hand, so a row has to say how to set it.
  if plan.possible_count() > 0 { wanted.push(:reverser) }
  columns_for(wanted, plan.job.machine.direction)
}

fn plate_rows(plan: Plan, columns: [Column]) -> List<List<Text>> {
  proved require are_enough(columns, plan)

  // Each of the chart's setups is on the plate, and no other is.
  claim every index, cells in rows(plan) {
    plan.setups[index] is none or any printed in result { is_copy(printed, columns, cells) }
  }

  claim every printed in result {
    any index, cells in rows(plan) {
      plan.setups[index] is not none and is_copy(printed, columns, cells)
    }
  }

  claim result.all_distinct(printed => printed)

  // The harm: an operator who has only the plate never scraps the work by cutting the other hand.
  claim every printed in result {
    if plan.job.machine.direction is some(direction) {
      cuts_hand_shown(
        direction,
        hand: on_plate(printed, columns, :hand),
        b: on_plate(printed, columns, :b),
        reverser: on_plate(printed, columns, :reverser),
      )
    }
  }

  first_table = rows(plan)
  var copies = List<List<Text>>()
  for index, cells in first_table {
    invariant every done in 0..index {
      plan.setups[done] is none
        or any printed in copies { is_copy(printed, columns, first_table[done]) }
    }

    invariant every printed in copies {
      any done in 0..index {
        plan.setups[done] is not none and is_copy(printed, columns, first_table[done])
      }
    }

    if plan.setups[index] is not none { copies.push(cells_under(columns, cells)) }
  }

  without_repeats(copies)
}

// Of rows that read the same, only the first is kept.
fn without_repeats(body: [List<Text>]) -> List<List<Text>> {
  claim every printed in body { result.has(printed) }
  claim every printed in result { body.has(printed) }
  claim result.all_distinct(printed => printed)

  Set.of(body).keys()
}

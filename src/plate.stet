// The plate for the gear cover, which is a few columns of the chart's first table.
part of chart

pub fn render_plate(plan: Plan) -> Text {
  heading = "Change gears for a lead of {plan.job.machine.lead}\n"
  columns = plate_columns(plan)
  [heading, lay_out(columns, plate_rows(plan, columns)), legend(plan.job.machine)].join("\n")
}

fn plate_columns(plan: Plan) -> List<Column> {
  var wanted: List<Column> = [:pitch, :hand, :accuracy, :a, :b, :c, :d]

  // With a reverser, the same gears cut either hand, so a row has to say how to set it.
  if plan.possible_count() > 0 { wanted.push(:reverser) }
  wanted.filter(column => column.is_printed(plan.job.machine.direction))
}

// Of rows that read the same, only the first is kept.
fn plate_rows(plan: Plan, columns: [Column]) -> List<List<Text>> {
  Set.of(rows(plan, with_missing: false).map(cells => cells_under(columns, cells))).keys()
}

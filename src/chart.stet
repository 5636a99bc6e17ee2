// The setup chart, as plain text.
import ./advice { Advice }
import ./machine { Machine }
import ./plans { Plan }
import ./tables { Column, cells_under, columns_for, gear_legend, lay_out, rows }

pub fn render(plan: Plan, recommended: Advice?) -> Text {
  heading = "Setup chart for a lead of {plan.job.machine.lead}\n"
  [
    heading,
    tabulate(rows(plan), plan.job.machine),
    advice_text(plan, recommended),
    chart_legend(plan.job.machine),
  ].join("\n")
}

fn chart_legend(lathe: Machine) -> Text {
  gear_legend(lathe) + "Lengths are in mm. Error is over the whole length, and + means too long.\n"
}

fn chart_columns(lathe: Machine) -> List<Column> {
  // The harm: the chart leaves off nothing that the operator has to set.
  claim every column: Column {
    if column is :a | :b | :c | :d | :drive_to_stud | :stud_to_screw | :drive_to_screw {
      result.has(column)
    }
  }

  claim if lathe.direction is some(direction) {
    result.has(:hand) and result.has(:reverser) == direction.reverser
  }

  wanted: List<Column> = [
    :thread,
    :pitch,
    :hand,
    :length,
    :accuracy,
    :a,
    :b,
    :c,
    :d,
    :cuts,
    :error,
    :drive_to_stud,
    :stud_to_screw,
    :drive_to_screw,
    :reverser,
  ]

  columns_for(wanted, lathe.direction)
}

fn tabulate(body: [List<Text>], lathe: Machine) -> Text {
  columns = chart_columns(lathe)
  lay_out(columns, body.map(cells => cells_under(columns, cells)))
}

fn advice_text(plan: Plan, recommended: Advice?) -> Text {
  missing = plan.missing_threads().size
  if missing == 0 { return "No thread is missing, so no extra gear is needed.\n" }

  summary = "{missing.with_noun("thread is", "threads are")} missing."
  best = recommended else {
    tried = plan.job.extra_gear
    return "{summary} No single extra gear of {tried.min} to {tried.max} teeth would help.\n"
  }

  gear = "one {if plan.job.gears.has(best.extra) { "more" } else { "new" }} {best.extra}-tooth gear"
  gained = tabulate(rows(best.plan, with_missing: false), plan.job.machine)
  "{summary} Add {gear} to make {best.plan.possible_count()} possible:\n\n{gained}"
}

import ./samples { job_json, lathe, thread }

fn refusal(from: Str, to: Str) -> Text {
  _ = parse(job_json.replace(from, to)) catch e { return "{e}" }
  "accepted"
}

test "a job is read" {
  expect parse(job_json) == Job {
    machine: lathe(),
    gears: [20, 40, 40, 60, 80],
    threads: [
      Thread { ..thread("1.5 mm"), name: "M10" },
      Thread { ..thread("20 tpi", 25.4, 0.02), name: "1/4 UNC" },
    ],
  }
}

test "a job with no range is the same job as one with 18 to 200" {
  given = job_json.replace(`"gears"`, `"extra_gear": { "min": 18, "max": 200 }, "gears"`)
  expect parse(job_json) == parse(given)
}

test "a mistake is refused with its place" {
  expect refusal("[20,", "[0,") == `"gears[0]": must be 1 to 65535`
  expect refusal("20 tpi", "20")
    == `"threads[1].pitch": must be a pitch above 0, such as 1.25 mm, 3/16 in or 13 tpi`
  expect refusal("25.4", "0") == `"threads[1].length_mm": must be above 0`
  expect refusal("0.02", "-0.02") == `"threads[1].tolerance_mm": can't be negative`
  expect refusal(`"max": 70`, `"max": 49`)
    == `"machine.spacing_mm.drive_to_screw": has a min that's above its max`
  expect refusal(`, "clearance_mm": 1`, "") == `"machine.clearance_mm": is needed`
  expect refusal("tolerance_mm", "tolerence_mm").contains("Did you mean tolerance_mm?")
  expect refusal("0.02", "0.0000001").starts_with(`"threads[1].tolerance_mm": `)
}

// Adds fields to the machine.
fn machine_refusal(fields: Str) -> Text { refusal(`"lead"`, fields + `, "lead"`) }

test "idler is true or false" {
  expect machine_refusal(`"idler": ` + each("true", "false")) == "accepted"
  expect machine_refusal(`"idler": ` + each("1", `"true"`, "null")).starts_with(`"machine.idler": `)
}

fn direction_refusal(value: Str) -> Text { machine_refusal(`"direction": ` + value) }

test "a direction needs both of its fields" {
  expect direction_refusal(`{ "stud_cuts": "left", "reverser": false }`) == "accepted"
  expect direction_refusal(`{ "stud_cuts": "left" }`) == `"machine.direction.reverser": is needed`
  expect direction_refusal(`{ "reverser": true }`) == `"machine.direction.stud_cuts": is needed`
  expect direction_refusal(`{ "stud_cuts": "up", "reverser": true }`)
    .starts_with(`"machine.direction.stud_cuts": `)
  expect direction_refusal(`{ "stud_cuts": "left", "reverser": "no" }`)
    .starts_with(`"machine.direction.reverser": `)
  expect direction_refusal(each("null", "true", `"right"`)).starts_with(`"machine.direction": `)
}

fn hand_refusal(value: Str) -> Text { refusal(`"20 tpi"`, `"20 tpi", "hand": ` + value) }

test "a hand is right or left, and needs a direction" {
  expect hand_refusal(each(`"left"`, `"right"`))
    == `"threads[1].hand": needs the machine to have a direction`
  expect hand_refusal(each(`"Left"`, `""`, "1")) == `"threads[1].hand": must be right or left`
  expect hand_refusal("null") == `"threads[1].hand": is null`
}

test "a damaged job is read or refused, with no panic" (position: u16, new_byte: u8?) {
  var source = copy job_json.bytes
  index = Int(position) % source.size
  if new_byte is some(byte) { source[index] = byte } else { source.truncate(index) }
  _ = parse(source) catch _ { return }
  expect new_byte is not none
}

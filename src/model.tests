// A slow and obvious selector, and small jobs to compare it on. It calls none of the program's
// logic.
import ./gears { Teeth }
import ./hands { Hand }
import ./jobs { Job, TeethRange }
import ./machine { Length, Limits, Machine, Millimeters, Spacing }
import ./pitch { Pitch }
import ./samples { any_size, pitch_of }
import ./threads { Thread }

// A train that works. Its error is error_top / error_bottom of the thread's length.
pub data Candidate { gears: List<Teeth>, error_top: Int, error_bottom: Int }

// Takes each gear from a different place in the inventory, so that no copy is used twice.
fn arrangements(inventory: [Teeth], with_idler: Bool) -> List<List<Teeth>> {
  var found = List<List<Teeth>>()
  for i, a in inventory {
    for j, b in inventory {
      if j == i { continue }
      found.push([a, b])
      for k, c in inventory {
        if with_idler and k != i and k != j { found.push([a, b, c]) }
        for l, d in inventory {
          if k != i and k != j and l != i and l != j and l != k { found.push([a, b, c, d]) }
        }
      }
    }
  }

  found
}

// A small job's lengths are all sixteenths of a millimeter, so its floats are exact.
fn is_within(limits: Limits, distance: F64) -> Bool {
  F64(limits.min) <= distance <= F64(limits.max)
}

// `apart[i][j]` is the distance between shafts i and j, and `shafts` says which each gear is on.
fn is_clear(lathe: Machine, train: [Teeth], shafts: [Int], apart: [List<F64>]) -> Bool {
  for index, teeth in train {
    outside_diameter = F64(lathe.module_mm) * F64(teeth + 2)
    for other, distance in apart[shafts[index]] {
      gap = distance - outside_diameter / 2 - F64(lathe.shaft_diameter_mm) / 2
      if other != shafts[index] and gap < F64(lathe.clearance_mm) { return false }
    }
  }

  true
}

fn ends_jam(lathe: Machine, train: [Teeth], span: F64) -> Bool {
  [a, _, d] = train else return false
  outside_diameters = F64(lathe.module_mm) * F64((a + 2) + (d + 2))
  span - outside_diameters / 2 < F64(lathe.clearance_mm)
}

// The distances within the limits, a quarter of a millimeter apart and the farthest first.
fn settings(limits: Limits) -> List<F64> {
  steps = (limits.max.units - limits.min.units) / 250_000
  List.filled_by(steps + 1, step => F64(limits.max) - 0.25 * F64(step))
}

// Tries each place for a stud that has no gear on it.
fn has_room_for_stud(lathe: Machine, train: [Teeth], span: F64) -> Bool {
  from_drive = settings(lathe.spacing_mm.drive_to_stud)
    .filter(distance => is_clear(lathe, train[..1], [0], [[0.0, distance]]))
  from_screw = settings(lathe.spacing_mm.stud_to_screw)
    .filter(distance => is_clear(lathe, train[1..], [0], [[0.0, distance]]))
  from_drive.any(
    first => from_screw.any(second => (first - second).abs() <= span <= first + second)
  )
}

fn meshed(lathe: Machine, pair: [Teeth]) -> F64 { F64(lathe.module_mm) * F64(pair.sum()) / 2 }

// How far apart the drive shaft and the lead screw can be set with three or four gears in mesh.
pub fn meshing_spans(lathe: Machine, train: [Teeth]) -> List<F64> {
  (first, second) = (meshed(lathe, train[..2]), meshed(lathe, train.last_items(2)))
  settings(lathe.spacing_mm.drive_to_screw)
    .filter(span => (first - second).abs() <= span <= first + second)
}

pub fn is_clear_at(lathe: Machine, train: [Teeth], span: F64) -> Bool {
  (first, second) = (meshed(lathe, train[..2]), meshed(lathe, train.last_items(2)))
  shafts: List<Int> = if train.size == 3 { [0, 1, 2] } else { [0, 1, 1, 2] }
  apart: List<List<F64>> = [[0.0, first, span], [first, 0.0, second], [span, second, 0.0]]
  is_clear(lathe, train, shafts, apart) and not ends_jam(lathe, train, span)
}

fn fits(lathe: Machine, train: [Teeth]) -> Bool {
  spacing = lathe.spacing_mm
  first = meshed(lathe, train[..2])
  if train.size == 2 {
    return is_within(spacing.drive_to_screw, first)
      and is_clear(lathe, train, [0, 1], [[0.0, first], [first, 0.0]])
      and has_room_for_stud(lathe, train, first)
  }

  second = meshed(lathe, train.last_items(2))
  is_within(spacing.drive_to_stud, first)
    and is_within(spacing.stud_to_screw, second)
    and meshing_spans(lathe, train).any(span => is_clear_at(lathe, train, span))
}

fn cuts_its_hand(lathe: Machine, train: [Teeth], thread: Thread) -> Bool {
  direction = lathe.direction else return true
  other: Hand = if direction.stud_cuts is :right { :left } else { :right }
  forward = if train.size == 2 { other } else { direction.stud_cuts }
  direction.reverser or forward == (thread.hand else :right)
}

fn Candidate.beats(self, other: Candidate) -> Bool {
  (i128(@error_top) * other.error_bottom, @gears.size, @gears.sum(), @gears)
    < (i128(other.error_top) * @error_bottom, other.gears.size, other.gears.sum(), other.gears)
}

pub fn best(lathe: Machine, inventory: [Teeth], thread: Thread) -> Candidate? {
  // The lead's share of the pitch is put in lowest terms, so that the products below fit in Ints.
  top = lathe.lead.numerator * thread.pitch.denominator
  bottom = lathe.lead.denominator * thread.pitch.numerator
  common = top.gcd(bottom)
  var winner: Candidate? = none
  for train in arrangements(inventory, lathe.idler) {
    var cut = top / common, wanted = bottom / common

    // An idler is driven, and then drives.
    in_mesh = if train is [a, idler, d] { [a, idler, idler, d] } else { train }
    for index, teeth in in_mesh {
      if index % 2 == 0 { cut *= teeth } else { wanted *= teeth }
    }

    candidate = Candidate { gears: train, error_top: (cut - wanted).abs(), error_bottom: wanted }
    if i128(thread.length_mm.units) * candidate.error_top
        > i128(thread.tolerance_mm.units) * wanted {
      continue
    }

    if winner is some(rival) and not candidate.beats(rival) { continue }
    if cuts_its_hand(lathe, train, thread) and fits(lathe, train) { winner = candidate }
  }

  winner
}

pub data Purchase { extra: Teeth, trains: List<List<Teeth>?> }

// A gear of this size reaches from its own shaft to the farthest that another can be.
pub fn too_many_teeth(lathe: Machine) -> Teeth {
  spacing = lathe.spacing_mm
  farthest =
    max(spacing.drive_to_screw.max, max(spacing.drive_to_stud.max, spacing.stud_to_screw.max))
  (2 * farthest.units).ceil_div(lathe.module_mm.units)
}

fn is_too_small(lathe: Machine, teeth: Teeth) -> Bool {
  F64(lathe.module_mm) * (F64(teeth) - 2.5) <= F64(lathe.shaft_diameter_mm)
}

// Tries each extra gear of these sizes on each missing thread, except a new one that's too small.
pub fn best_purchase(job: Job, least: Teeth, most: Teeth) -> Purchase? {
  missing = job.threads.filter(wanted => best(job.machine, job.gears, wanted) is none)
  var winner: Purchase? = none, best_score = (0, 0)
  for extra in least..=most {
    if is_too_small(job.machine, extra) and not job.gears.has(extra) { continue }
    found = missing.map(wanted => best(job.machine, job.gears + [extra], wanted))
    score = (found.count(one => one is not none), found.count(one => one?.error_top == 0))
    if score > best_score {
      best_score = score
      winner = Purchase { extra, trains: found.map(one => one?.gears) }
    }
  }

  winner
}

// Small jobs use few round numbers, so that copies, ties and exact matches are common.
type Step = Int where 0 <= it <= 8

pub data SmallThread { top: Step, bottom: Step, tolerance: Step }

pub data SmallJob {
  gears: [Step?; 6],
  threads: [SmallThread; 4],
  is_coarse: Bool,
  shaft: Step,
  limits: [(Step, Step); 3],
}

fn limits_of(steps: (Step, Step)) -> Limits {
  least = 10 + 5 * steps.0
  Limits { min: Length(least), max: Length(least + 10 * (8 - steps.1)) }
}

fn SmallThread.thread(self) -> Thread {
  Thread {
    name: "",
    pitch: Pitch { numerator: @top + 1, denominator: @bottom + 1, written: "" },
    length_mm: 20,
    tolerance_mm: Millimeters.units(250_000) * (@tolerance * @tolerance),
  }
}

pub fn SmallJob.job(self) -> Job {
  Job {
    machine: Machine {
      lead: Pitch { numerator: 3, denominator: 2, written: "" },
      module_mm: if @is_coarse { 1.5 } else { 1 },
      shaft_diameter_mm: Length(4 + 2 * @shaft),
      clearance_mm: 1,
      spacing_mm: Spacing {
        drive_to_screw: limits_of(@limits[0]),
        drive_to_stud: limits_of(@limits[1]),
        stud_to_screw: limits_of(@limits[2]),
      },
    },
    gears: @gears.filter_map(step => Teeth(20 + 5 * try step)),
    threads: @threads.map(small => small.thread()),
    extra_gear: TeethRange { min: 22, max: 50 },
  }
}

// Varied jobs have more gears, any lead, pitches in every unit, and any size of extra gear.
// Few pitches can be cut by chance, so each thread is made from gears that are owned or wished for.
pub type Unit = mm | inch | tpi
type Place = Int where 0 <= it <= 10
type Halves = Int where 1 <= it <= 4  // of a millimeter
type AnyTeeth = Int where 0 <= it <= 115

const leads: List<Text> = [
  "1 mm", "1.5 mm", "3 mm", "12 mm", "2/3 mm", "8 tpi", "11.5 tpi", "1/4 in", "0.1 in",
]

pub data VariedThread {
  places: [Place; 4],
  is_two: Bool,
  unit: Unit,
  drift: Step,
  tolerance: Step,
  length: Step,
}

pub data VariedJob {
  lead: Step,
  gears: [AnyTeeth; 9],
  wished_for: [AnyTeeth; 2],
  threads: [VariedThread; 4],
  module: Halves,
  shaft: Step,
  limits: [(Step, Step); 3],
}

// This is scattered over 12 to 127 teeth, since generated numbers lean toward the ends of a range.
fn teeth_at(place: Int, drawn: AnyTeeth) -> Teeth {
  12 + (37 * drawn + 11 * (place / 2) + 20) % 116
}

fn VariedThread.thread(self, lead: Pitch, sizes: [Teeth]) -> Thread {
  var top = lead.numerator, bottom = lead.denominator
  for index in 0..(if @is_two { 2 } else { 4 }) {
    teeth = sizes[(@places[index] + index) % sizes.size]
    if index % 2 == 0 { top *= teeth } else { bottom *= teeth }
  }

  // Some are a few thousandths away from what those gears cut.
  if @drift > 4 {
    top *= 993 + @drift
    bottom *= 1000
  }

  common = top.gcd(bottom)
  top /= common
  bottom /= common
  written = match @unit {
    :mm => "{top}/{bottom} mm"
    :inch => "{10 * top}/{254 * bottom} in"
    :tpi => "{254 * bottom}/{10 * top} tpi"
  }

  Thread {
    name: "",
    pitch: pitch_of(written),
    length_mm: Length(10 + 40 * @length),
    tolerance_mm: Millimeters.units(10_000) * (@tolerance * @tolerance),
  }
}

// The job has the first `gear_count` of the gears.
pub fn VariedJob.job(self, gear_count: Size) -> Job {
  lead = pitch_of(leads[@lead])
  owned = List.filled_by(gear_count, place => teeth_at(place, @gears[place]))
  sizes = owned + [teeth_at(10, @wished_for[0]), teeth_at(12, @wished_for[1])]
  Job {
    machine: Machine {
      lead,
      module_mm: Millimeters.units(500_000) * @module,
      shaft_diameter_mm: Length((1 + @shaft) * @module),
      clearance_mm: 0.5,
      spacing_mm: Spacing {
        drive_to_screw: scaled(limits_of(@limits[0]), @module),
        drive_to_stud: scaled(limits_of(@limits[1]), @module),
        stud_to_screw: scaled(limits_of(@limits[2]), @module),
      },
    },
    gears: owned,
    threads: @threads.map(varied => varied.thread(lead, sizes)),
    extra_gear: any_size,
  }
}

fn scaled(limits: Limits, halves: Int) -> Limits {
  Limits {
    min: Millimeters.units(limits.min.units * halves / 2),
    max: Millimeters.units(limits.max.units * halves / 2),
  }
}

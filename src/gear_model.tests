// A slow model of a gearbox, which reads its description and shares no code with the server. It
// eliminates the inner shafts from the equations, and sees what's left of the input and the output.
import big { Integer }
import random
import ./helpers { pick, three_speed }

// Says that the named shafts' speeds, each times its weight, add up to 0.
pub type Equation = List<(Text, Int)>

pub data ModelClutch { name: Text, holds: Equation }

pub data GearModel { meshes: List<Equation> = [], clutches: List<ModelClutch> = [] }

pub type ModelGearing = locked | neutral | gear(input_turns: Integer, output_turns: Integer)

pub fn ModelGearing.is_reverse(self) -> Bool {
  self is :gear(input_turns, output_turns) and input_turns.sign() != output_turns.sign()
}

fn teeth(word: Str) -> Int { word.to_int() else panic("a tooth count is a number") }

pub fn GearModel.new(description: Str) -> GearModel {
  var model = GearModel {}
  for line in description.lines() {
    match line.words().list() {
      ["gearset", pinions, _, sun, sun_teeth, _, ring, ring_teeth, _, carrier] => {
        // This is Willis's equation.
        weight = if pinions == "single" { teeth(sun_teeth) } else { -teeth(sun_teeth) }
        model.meshes.push([
          (sun, weight),
          (ring, teeth(ring_teeth)),
          (carrier, -weight - teeth(ring_teeth)),
        ])
      }
      ["clutch", name, "joins", from, to, _] =>
        model.clutches.push(ModelClutch { name, holds: [(from, 1), (to, -1)] })
      ["clutch", name, "holds", shaft, _] =>
        model.clutches.push(ModelClutch { name, holds: [(shaft, 1)] })
      else => {}
    }
  }

  model
}

pub fn GearModel.gearing(self, applied: [Int]) -> ModelGearing {
  equations = @meshes + applied.map(id => @clutches[id].holds)
  var shafts: List<Text> = ["input", "output"]
  for (shaft, _) in equations.join([]) {
    if shaft != "case" { shafts.push_unique(shaft) }
  }

  var rows = equations.map(terms => shafts.map(shaft => {
    Integer.from_int(terms.sum(((name, weight)) => if name == shaft { weight } else { 0 }))
  }))

  for column in 2..shafts.size { _ = eliminate(edit rows, column) }

  // Now each row is about just the input and the output.
  link = eliminate(edit rows, 0)
  if rows.any(row => not row[1].is_zero()) { return :locked }
  weights = link else return :neutral
  if weights[1].is_zero() { :locked } else { :gear(weights[1].neg(), weights[0]) }
}

// Removes a row that has this column, and uses it to clear that column in the others.
fn eliminate(edit rows: List<List<Integer>>, column: Int) -> List<Integer>? {
  pivot = rows.remove(try rows.find_where(row => not row[column].is_zero()))
  for edit row in rows {
    if row[column].is_zero() { continue }
    row = List.filled_by(row.size, i => row[i].mul(pivot[column]).sub(pivot[i].mul(row[column])))
  }

  pivot
}

// Describes any gearbox that's within the limits. Its gear sets may lock each other.
pub fn random_description(edit rng: random.Rng, max_clutches: Int = 12) -> Text {
  set_count = 1 + rng.below(6)
  var shafts: List<Text> = ["case", "input", "output"]

  // Most have as few shafts as a real gearbox, or they'd seldom have both forward and reverse
  // gears.
  inner_count = set_count + pick(edit rng, [0, 0, 1, rng.below(2 * set_count)])
  var names: List<Text> = shafts[1..] + List.filled_by(inner_count, i => "s{i}")
  if rng.below(4) == 0 { names.push("case") }

  var description = ""
  for _ in 0..set_count {
    rng.shuffle(edit names)
    for name in names[..3] { shafts.push_unique(name) }
    ring_teeth = pick(edit rng, [250, 2 + rng.below(249), 60 + rng.below(40)])
    sun_teeth = pick(edit rng, [1, ring_teeth - 1, 1 + rng.below(ring_teeth - 1), ring_teeth / 2])
    description.add("gearset {pick(edit rng, ["single", "single", "double"])} ")
    description.add("sun {names[0]} {sun_teeth} ring {names[1]} {ring_teeth} carrier {names[2]}\n")
  }

  for id in 0..1 + rng.below(max_clutches) {
    rng.shuffle(edit shafts)
    rating = pick(edit rng, [1, 100, 700, 700, 20_000])
    description.add("clutch c{id} joins {shafts[0]} {shafts[1]} {rating}\n")
  }

  description
}

// Whether the line's second word gives this gearing.
pub fn shows(line: Str, gearing: ModelGearing) -> Bool {
  shown = (line.words().get(1) else return false).trim_prefix("ratio=")
  match gearing {
    :locked => shown == "locked"
    :neutral => shown == "neutral"
    :gear(input_turns, output_turns) => {
      [numerator, denominator] =
        shown.split('/').filter_map(part => part.to_int()) else return false
      input_turns.mul_int(denominator) == output_turns.mul_int(numerator)
    }
  }
}

test "the model agrees with the three-speed's clutch chart" {
  is_applied = List.filled_by(4, _ => each(false, true))
  [forward, direct, band, low] = is_applied else panic("there are 4 clutches")
  gearing = GearModel(three_speed).gearing([0, 1, 2, 3].filter(id => is_applied[id]))
  is_locked = (band and (low or direct)) or (forward and direct and low)
  expect (gearing is :locked) == is_locked
  expect gearing.is_reverse() == (direct and low and not is_locked)
}

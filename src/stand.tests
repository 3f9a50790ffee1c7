// Compares the interlocks with a model that has the gearbox's description, and sees only replies.
import random
import ./gear_model { GearModel, ModelGearing, random_description }
import ./helpers { eight_speed, field, pick, three_speed }
import ./session { Session }

test "the model agrees with the three-speed's clutch chart" {
  is_applied = List.filled_by(4, _ => each(false, true))
  [forward, direct, band, low] = is_applied else panic("there are 4 clutches")
  gearing = GearModel(three_speed).gearing([0, 1, 2, 3].filter(id => is_applied[id]))
  is_locked = (band and (low or direct)) or (forward and direct and low)
  expect (gearing is :locked) == is_locked
  expect gearing.is_reverse() == (direct and low and not is_locked)
}

type Trial { session: Session, model: GearModel }

// Returns none if the gear sets lock each other.
fn Trial.new(description: Str) -> Trial? {
  var session = Session()
  for line in description.lines() { expect not session.answer(line).starts_with("error") }

  model = GearModel(description)
  is_built = session.answer("build") == "ok\n"
  expect is_built == (model.gearing([]) is not :locked)
  if is_built { Trial { session, model } } else { none }
}

fn Trial.expected_answer(self, status: Str, wanted_kpa: [Int], gearing: ModelGearing) -> Text {
  if gearing is :locked { return "refused locked" }

  var is_raised = false, uses_hot_clutch = false
  for id, line in status.lines().filter(line => line.starts_with("clutch ")) {
    if wanted_kpa[id] > (field(line, "", "set_kpa") else panic("no pressure")) { is_raised = true }
    if wanted_kpa[id] > 0 and line.ends_with("overheated=true") { uses_hot_clutch = true }
  }

  output_rpm = field(status, "ok", "output_rpm") else panic("no speed")
  if is_raised and gearing.is_reverse() and output_rpm > 0 { return "refused reverse" }
  if is_raised and uses_hot_clutch { "refused overheated" } else { "ok" }
}

fn shows(line: Str, gearing: ModelGearing) -> Bool {
  shown = (line.words().get(1) else return false).trim_prefix("ratio=")
  match gearing {
    :locked => shown == "locked"
    :neutral => shown == "neutral"
    :gear(input_turns, output_turns) => {
      [numerator, denominator] =
        shown.split('/').filter_map(part => part.to_int()) else return false
      input_turns.mul_int(denominator) == output_turns.mul_int(numerator)
    }
  }
}

// Few combinations of a large gearbox give a gear, so this mostly adds clutches until one does.
fn Trial.choose_clutches(self, edit rng: random.Rng) -> List<Int> {
  var ids = List.filled_by(@model.clutches.size, id => id)
  if rng.below(2) == 0 { return ids.filter(_ => rng.below(2) == 0) }

  rng.shuffle(edit ids)
  var chosen = List<Int>()
  for id in ids {
    gearing = @model.gearing(chosen + [id])
    if gearing is not :locked { chosen.push(id) }
    if gearing is :gear(_, _) { break }
  }

  chosen
}

// Tries random pressures, and returns how the stand answered.
fn Trial.try_pressures(edit self, edit rng: random.Rng) -> Text {
  chosen = @choose_clutches(edit rng)
  gearing = @model.gearing(chosen)
  names = @model.clutches.map(clutch => clutch.name)
  expect shows(@session.answer("ratio {chosen.map(id => names[id]).join(" ")}"), gearing)

  before = @session.answer("status")
  var wanted_kpa = List.filled(names.size, 0)
  for id in chosen { wanted_kpa[id] = pick(edit rng, [60, 800, 800, 2000]) }
  settings = List.filled_by(names.size, id => "{names[id]}={wanted_kpa[id]}").join(" ")
  reply = @session.answer("{pick(edit rng, ["pressure", "shift", "shift"])} {settings}")

  expected = @expected_answer(before, wanted_kpa, gearing)
  final_line = reply.lines().last() else ""
  expect final_line.starts_with(expected)
  if expected == "ok" {
    expect shows(final_line, gearing)
  } else {
    expect @session.answer("status") == before
  }

  expected
}

// Each speed that's shown may have been rounded by half an rpm.
fn Trial.check_meshes(edit self) {
  status = @session.answer("status") + "shaft case rpm=0"
  for terms in @model.meshes {
    error = terms.sum(((shaft, weight)) => {
      weight * (field(status, "shaft {shaft} ", "rpm") else panic("no speed"))
    })

    expect 2 * error.abs() <= terms.sum(((_, weight)) => weight.abs())
  }
}

fn Trial.check_real_wear_fits(edit self) {
  suspects = @session.answer("diagnose")
  match @session.answer("inspect").words().list() {
    [_, grade, clutch] => expect suspects.lines()
      .any(line => line.contains("{clutch} ") and line.contains(grade.trim_prefix("wear=")))
    else => expect not suspects.contains("verdict=worn")
  }
}

// Returns the answers that the stand gave.
fn random_session(description: Str, edit rng: random.Rng) -> Set<Text> {
  var answers = Set<Text>()
  var trial = Trial(description) else return answers
  if rng.below(4) > 0 {
    (clutch, grade) = (pick(edit rng, trial.model.clutches), pick(edit rng, wear.Wear.all))
    expect trial.session.answer("wear {clutch.name} {grade.name}") == "ok\n"
  }

  for _ in 0..15 {
    expect trial.session.answer("motor {1000 * pick(edit rng, [0, 1, 2, 3, 4, 10])}") == "ok\n"
    expect trial.session.answer("load {100 * pick(edit rng, [0, 1, 2, 3, 4, 100])}") == "ok\n"
    answers.add(trial.try_pressures(edit rng))
    expect trial.session.answer("run {1 + rng.below(300)}").contains("ok ratio=")
    trial.check_meshes()
  }

  trial.check_real_wear_fits()
  answers
}

test "random sessions keep the interlocks, and never lose the worn clutch" {
  set_time_limit(120s)
  example: Str? = each(three_speed, eight_speed, none)
  var rng = random.new(1), answers = Set<Text>()
  for _ in 0..40 {
    description = if example is some(text) { Text(text) } else { random_description(edit rng) }
    answers.add_all(random_session(description, edit rng))
  }

  expect answers.size == 4
}

test "any gearbox keeps the interlocks, and never loses the worn clutch" (seed: u64) {
  set_time_limit(120s)
  var rng = random.new(seed)
  _ = random_session(random_description(edit rng), edit rng)
}

test "any gearbox's chart has just the model's gears that have no clutch to spare" (seed: u64) {
  set_time_limit(120s)
  var rng = random.new(seed)
  var trial = Trial(random_description(edit rng, max_clutches: 6)) else return
  var combinations: List<List<Int>> = [[]]
  for id in 0..trial.model.clutches.size { combinations += combinations.map(ids => ids + [id]) }
  gears = combinations.filter(ids => trial.model.gearing(ids) is :gear(_, _))
  needed = gears.filter(ids => gears.count(other => other.all(id => ids.has(id))) == 1)

  chart = trial.session.answer("chart")
  expect chart.lines().size == needed.size + 1
  for ids in needed {
    names = ids.map(id => trial.model.clutches[id].name).join(",")
    expect chart.lines().first_where(line => line.ends_with("clutches={names}")) is some(line)
      and shows(line, trial.model.gearing(ids))
  }
}

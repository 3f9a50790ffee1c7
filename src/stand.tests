// Compares the interlocks with a model that has the gearbox's description, and sees only replies.
import random
import ./gear_model { GearModel, ModelGearing, random_description }
import ./helpers { eight_speed, lines_of, pick, three_speed }
import ./scenes { attempt, built_unless_locked, clutch_names, given }
import ./session { Session }
import ./status { Status, status_of }

test "the model agrees with the three-speed's clutch chart" {
  is_applied = List.filled_by(4, _ => each(false, true))
  [forward, direct, band, low] = is_applied else panic("there are 4 clutches")
  gearing = GearModel(three_speed).gearing([0, 1, 2, 3].filter(id => is_applied[id]))
  is_locked = (band and (low or direct)) or (forward and direct and low)
  expect (gearing is :locked) == is_locked
  expect gearing.is_reverse() == (direct and low and not is_locked)
}

type Trial { session: Session, model: GearModel }

// Returns none if the gear sets lock each other.
fn Trial.new(description: Str) -> Trial? {
  (session, model) = (built_unless_locked(description), GearModel(description))
  expect (session is none) == (model.gearing([]) is :locked)
  Trial { session: try session, model }
}

fn with_pressure(pressures: [Int]) -> List<Int> {
  List.filled_by(pressures.size, id => id).filter(id => pressures[id] >= 1)
}

// Returns the clutches whose plates are shown with any pressure.
fn gripping(shown: Status) -> List<Int> { with_pressure(shown.clutches.map(clutch => clutch.kpa)) }

const still_draining = ": a clutch is still draining"
const drain_first = ": a clutch has to drain first"

fn Trial.expected_answer(self, before: Status, wanted_kpa: [Int], gearing: ModelGearing) -> Text {
  var is_raised = false, uses_hot_clutch = false, uses_draining_clutch = false
  for id, clutch in before.clutches {
    if wanted_kpa[id] > clutch.set_kpa { is_raised = true }
    if wanted_kpa[id] > 0 and clutch.is_overheated { uses_hot_clutch = true }
    if wanted_kpa[id] > 0 and clutch.set_kpa == 0 and clutch.kpa >= 1 {
      uses_draining_clutch = true
    }
  }

  overlap = @model.gearing(with_pressure(wanted_kpa) + gripping(before))
  if gearing is :locked { return "refused locked" }
  if uses_draining_clutch and overlap is :locked { return "refused locked{still_draining}" }
  if before.output_rpm > 0 {
    if is_raised and gearing.is_reverse() { return "refused reverse" }
    if is_raised and overlap.is_reverse() { return "refused reverse{drain_first}" }
  }

  if is_raised and uses_hot_clutch { "refused overheated" } else { "ok" }
}

fn shows(line: Str, gearing: ModelGearing) -> Bool {
  shown = (line.words().get(1) else return false).trim_prefix("ratio=")
  match gearing {
    :locked => shown == "locked"
    :neutral => shown == "neutral"
    :gear(input_turns, output_turns) => {
      [numerator, denominator] =
        shown.split('/').filter_map(part => part.to_int()) else return false
      input_turns.mul_int(denominator) == output_turns.mul_int(numerator)
    }
  }
}

// Few combinations of a large gearbox give a gear, so this mostly adds clutches until one does.
fn Trial.choose_clutches(self, edit rng: random.Rng) -> List<Int> {
  var ids = List.filled_by(@model.clutches.size, id => id)
  if rng.below(2) == 0 { return ids.filter(_ => rng.below(2) == 0) }

  rng.shuffle(edit ids)
  var chosen = List<Int>()
  for id in ids {
    gearing = @model.gearing(chosen + [id])
    if gearing is not :locked { chosen.push(id) }
    if gearing is :gear(_, _) { break }
  }

  chosen
}

// Tries random pressures on just the chosen clutches, and returns how the stand answered.
fn Trial.try_pressures(edit self, edit rng: random.Rng, verb: Str, chosen: [Int]) -> Text {
  gearing = @model.gearing(chosen)
  names = @model.clutches.map(clutch => clutch.name)
  expect shows(@session.answer("ratio {chosen.map(id => names[id]).join(" ")}"), gearing)

  (before, before_text) = (status_of(edit @session), @session.answer("status"))
  var wanted_kpa = List.filled(names.size, 0)
  for id in chosen { wanted_kpa[id] = pick(edit rng, [60, 800, 800, 2000]) }
  settings = List.filled_by(names.size, id => "{names[id]}={wanted_kpa[id]}").join(" ")
  reply = @session.answer("{verb} {settings}")

  expected = @expected_answer(before, wanted_kpa, gearing)
  final_line = reply.lines().last() else ""
  expect final_line.starts_with(expected)
  expect final_line.contains("drain") == expected.contains("drain")
  if expected == "ok" {
    expect shows(final_line, gearing)
  } else {
    expect @session.answer("status") == before_text
  }

  expected
}

// Each speed that's shown may have been rounded by half an rpm.
fn Trial.check_meshes(edit self) {
  shown = status_of(edit @session)
  for terms in @model.meshes {
    error = terms.sum(((shaft, weight)) => {
      if shaft == "case" { 0 } else { weight * shown.rpm(shaft) }
    })

    expect 2 * error.abs() <= terms.sum(((_, weight)) => weight.abs())
  }
}

fn Trial.check_real_wear_fits(edit self) {
  suspects = @session.answer("diagnose")
  match @session.answer("inspect").words().list() {
    [_, grade, clutch] => expect suspects.lines()
      .any(line => line.contains("{clutch} ") and line.contains(grade.trim_prefix("wear=")))
    else => expect not suspects.contains("verdict=worn")
  }
}

// Returns the answers that the stand gave.
fn random_session(description: Str, edit rng: random.Rng) -> Set<Text> {
  var answers = Set<Text>()
  var trial = Trial(description) else return answers
  if rng.below(4) > 0 {
    (clutch, grade) = (pick(edit rng, trial.model.clutches), pick(edit rng, wear.Wear.all))
    expect trial.session.answer("wear {clutch.name} {grade.name}") == "ok\n"
  }

  for _ in 0..15 {
    expect trial.session.answer("motor {1000 * pick(edit rng, [0, 1, 2, 3, 4, 10])}") == "ok\n"
    expect trial.session.answer("load {100 * pick(edit rng, [0, 1, 2, 3, 4, 100])}") == "ok\n"
    expect trial.session.answer("oil {pick(edit rng, [0, 80, 80, 150])}") == "ok\n"
    chosen = trial.choose_clutches(edit rng)
    verb = pick(edit rng, ["pressure", "shift", "shift"])
    answers.add(trial.try_pressures(edit rng, verb, chosen))
    expect trial.session.answer("run {1 + rng.below(300)}").contains("ok ratio=")
    trial.check_meshes()
  }

  trial.check_real_wear_fits()
  answers
}

test "random sessions keep the interlocks, and never lose the worn clutch" {
  set_time_limit(120s)
  example: Str? = each(three_speed, eight_speed, none)
  var rng = random.new(1), answers = Set<Text>()
  for _ in 0..40 {
    description = if example is some(text) { Text(text) } else { random_description(edit rng) }
    answers.add_all(random_session(description, edit rng))
  }

  expect answers.has_all(Set<Text>.of([
    "ok", "refused locked", "refused reverse", "refused overheated",
  ]))
}

test "any gearbox keeps the interlocks, and never loses the worn clutch" (seed: u64) {
  set_time_limit(120s)
  var rng = random.new(seed)
  _ = random_session(random_description(edit rng), edit rng)
}

// Sets the output coasting, and then switches among a few combinations, mostly faster than their
// clutches drain. If the gearbox has a reverse, most of them are that with a clutch left out.
fn pulsed_session(description: Str, edit rng: random.Rng) -> Set<Text> {
  var answers = Set<Text>()
  var trial = Trial(description) else return answers
  expect trial.session.answer("motor 2500") == "ok\n"
  choices = List.filled_by(20, _ => trial.choose_clutches(edit rng))
  for chosen in [choices[0], List<Int>()] { _ = trial.try_pressures(edit rng, "shift", chosen) }

  gear = choices.first_where(ids => trial.model.gearing(ids).is_reverse()) else choices[1]
  combinations = gear.map(spare => gear.filter(id => id != spare)) + choices[2..4]
  for _ in 0..40 {
    chosen = pick(edit rng, combinations)
    answers.add(trial.try_pressures(edit rng, "pressure", chosen))
    expect trial.session.answer("run {pick(edit rng, [1, 5, 50, 150])}").contains("ok ratio=")
  }

  answers
}

test "pulsed clutches are refused exactly when the interlocks rule them out" {
  set_time_limit(120s)
  example: Str? = each(three_speed, eight_speed, none)
  var rng = random.new(1), answers = Set<Text>()
  for _ in 0..if example is none { 120 } else { 20 } {  // Most random gearboxes have no reverse.
    description = if example is some(text) { Text(text) } else { random_description(edit rng) }
    answers.add_all(pulsed_session(description, edit rng))
  }

  expect answers.has("refused locked{still_draining}")
  expect answers.has("refused reverse{drain_first}")
}

// This doesn't ask what's refused. An ordinary shift overlaps for as long as a clutch takes to
// drain, which is 420 ms from the highest pressure.
test "switching any two combinations in turn holds no lock or reverse for half a second" {
  set_time_limit(120s)
  var trial = Trial(three_speed) else panic("the three-speed can be built")
  given(edit trial.session, "motor 2500; pressure forward=800 direct=800; run 300")

  first = each(0..16)
  masks = [first, each(0..=first)]
  names = trial.model.clutches.map(clutch => clutch.name)
  var held = List<Int>(), held_ms = 0
  for pulse in 0..100 {
    settings = List.filled_by(4, id => "{names[id]}={2000 * ((masks[pulse % 2] >> id) & 1)}")
    _ = attempt(edit trial.session, "pressure {settings.join(" ")}")
    expect trial.session.answer("run 10").contains("ok ratio=")

    shown = status_of(edit trial.session)
    gearing = trial.model.gearing(gripping(shown))
    is_harmful = gearing is :locked or (gearing.is_reverse() and shown.output_rpm > 0)
    held_ms = if is_harmful and gripping(shown) == held { held_ms + 10 } else { 0 }
    held = gripping(shown)
    expect held_ms < 500
  }
}

// Returns the `overheated` lines that a run should have, by looking at `status` every second. No
// clutch can overheat and cool again in so short a time.
fn expected_overheating(take session: Session, seconds: Int) -> List<Text> {
  var hot = status_of(edit session).overheated(), newly_hot = Set<Text>()
  for _ in 0..seconds {
    given(edit session, "run 1000")
    earlier = replace(edit hot, status_of(edit session).overheated())
    newly_hot.extend(hot.filter(name => not earlier.has(name)))
  }

  var lines = List<Text>()
  for name in clutch_names(session) {
    if hot.has(name) {
      lines.push("overheated clutch={name}")
    } else if newly_hot.has(name) {
      lines.push("overheated clutch={name} cooled=true")
    }
  }

  lines
}

test "a run of any length reports just the clutches that it overheated, or left overheated" {
  set_time_limit(120s)
  var trial = Trial(each(three_speed, eight_speed)) else panic("the examples can be built")
  var rng = random.new(1), reported = List<Text>()
  for _ in 0..25 {
    given(edit trial.session, "motor {pick(edit rng, [2000, 4000, 6000])}")
    given(edit trial.session, "oil {pick(edit rng, [0, 0, 80, 150])}")
    _ = trial.try_pressures(edit rng, "pressure", trial.choose_clutches(edit rng))
    seconds = pick(edit rng, [1, 10, 60, 60])
    expected = expected_overheating(trial.session, seconds)
    reply = trial.session.answer("run {1000 * seconds}")
    expect lines_of(reply, "overheated") == expected
    reported += expected
  }

  expect 0 < reported.count(line => line.ends_with("cooled=true")) < reported.size
}

test "any gearbox's chart has just the model's gears that have no clutch to spare" (seed: u64) {
  set_time_limit(120s)
  var rng = random.new(seed)
  var trial = Trial(random_description(edit rng, max_clutches: 6)) else return
  var combinations: List<List<Int>> = [[]]
  for id in 0..trial.model.clutches.size { combinations += combinations.map(ids => ids + [id]) }
  gears = combinations.filter(ids => trial.model.gearing(ids) is :gear(_, _))
  needed = gears.filter(ids => gears.count(other => other.all(id => ids.has(id))) == 1)

  chart = trial.session.answer("chart")
  expect chart.lines().size == needed.size + 1
  for ids in needed {
    names = ids.map(id => trial.model.clutches[id].name).join(",")
    expect chart.lines().first_where(line => line.ends_with("clutches={names}")) is some(line)
      and shows(line, trial.model.gearing(ids))
  }
}

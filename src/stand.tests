// Compares the interlocks with a model that has the gearbox's description, and sees only replies.
import random
import ./gear_model { random_description }
import ./helpers { eight_speed, pick, three_speed }
import ./scenes { attempt, given }
import ./status { status_of }
import ./trial { Trial, drain_first, gripping, still_draining }

// Each speed that's shown may have been rounded by half an rpm.
fn Trial.check_meshes(edit self) {
  shown = status_of(edit @session)
  for terms in @model.meshes {
    error = terms.sum(((shaft, weight)) => {
      if shaft == "case" { 0 } else { weight * shown.rpm(shaft) }
    })

    expect 2 * error.abs() <= terms.sum(((_, weight)) => weight.abs())
  }
}

fn Trial.check_real_wear_fits(edit self) {
  suspects = @session.answer("diagnose")
  match @session.answer("inspect").words().list() {
    [_, grade, clutch] => expect suspects.lines()
      .any(line => line.contains("{clutch} ") and line.contains(grade.trim_prefix("wear=")))
    else => expect not suspects.contains("verdict=worn")
  }
}

// Returns the answers that the stand gave.
fn random_session(description: Str, edit rng: random.Rng) -> Set<Text> {
  var answers = Set<Text>()
  var trial = Trial(description) else return answers
  if rng.below(4) > 0 {
    (clutch, grade) = (pick(edit rng, trial.model.clutches), pick(edit rng, wear.Wear.all))
    expect trial.session.answer("wear {clutch.name} {grade.name}") == "ok\n"
  }

  for _ in 0..15 {
    expect trial.session.answer("motor {1000 * pick(edit rng, [0, 1, 2, 3, 4, 10])}") == "ok\n"
    expect trial.session.answer("load {100 * pick(edit rng, [0, 1, 2, 3, 4, 100])}") == "ok\n"
    expect trial.session.answer("oil {pick(edit rng, [0, 80, 80, 150])}") == "ok\n"
    chosen = trial.choose_clutches(edit rng)
    verb = pick(edit rng, ["pressure", "shift", "shift"])
    answers.add(trial.try_pressures(edit rng, verb, chosen))
    expect trial.session.answer("run {1 + rng.below(300)}").contains("ok ratio=")
    trial.check_meshes()
  }

  trial.check_real_wear_fits()
  answers
}

test "random sessions keep the interlocks, and never lose the worn clutch" {
  set_time_limit(120s)
  example: Str? = each(three_speed, eight_speed, none)
  var rng = random.new(1), answers = Set<Text>()
  for _ in 0..40 {
    description = if example is some(text) { Text(text) } else { random_description(edit rng) }
    answers.add_all(random_session(description, edit rng))
  }

  expect answers.has_all(Set<Text>.of([
    "ok", "refused locked", "refused reverse", "refused overheated",
  ]))
}

test "any gearbox keeps the interlocks, and never loses the worn clutch" (seed: u64) {
  set_time_limit(120s)
  var rng = random.new(seed)
  _ = random_session(random_description(edit rng), edit rng)
}

// Sets the output coasting, and then switches among a few combinations, mostly faster than their
// clutches drain. If the gearbox has a reverse, most of them are that with a clutch left out.
fn pulsed_session(description: Str, edit rng: random.Rng) -> Set<Text> {
  var answers = Set<Text>()
  var trial = Trial(description) else return answers
  expect trial.session.answer("motor 2500") == "ok\n"
  choices = List.filled_by(20, _ => trial.choose_clutches(edit rng))
  for chosen in [choices[0], List<Int>()] { _ = trial.try_pressures(edit rng, "shift", chosen) }

  gear = choices.first_where(ids => trial.model.gearing(ids).is_reverse()) else choices[1]
  combinations = gear.map(spare => gear.filter(id => id != spare)) + choices[2..4]
  for _ in 0..40 {
    chosen = pick(edit rng, combinations)
    answers.add(trial.try_pressures(edit rng, "pressure", chosen))
    expect trial.session.answer("run {pick(edit rng, [1, 5, 50, 150])}").contains("ok ratio=")
  }

  answers
}

test "pulsed clutches are refused exactly when the interlocks rule them out" {
  set_time_limit(120s)
  example: Str? = each(three_speed, eight_speed, none)
  var rng = random.new(1), answers = Set<Text>()
  for _ in 0..if example is none { 120 } else { 20 } {  // Most random gearboxes have no reverse.
    description = if example is some(text) { Text(text) } else { random_description(edit rng) }
    answers.add_all(pulsed_session(description, edit rng))
  }

  expect answers.has("refused locked{still_draining}")
  expect answers.has("refused reverse{drain_first}")
}

// This doesn't ask what's refused. An ordinary shift overlaps for as long as a clutch takes to
// drain, which is 420 ms from the highest pressure.
test "switching any two combinations in turn holds no lock or reverse for half a second" {
  set_time_limit(120s)
  var trial = Trial(three_speed) else panic("the three-speed can be built")
  given(edit trial.session, "motor 2500; pressure forward=800 direct=800; run 300")

  first = each(0..16)
  masks = [first, each(0..=first)]
  names = trial.model.clutches.map(clutch => clutch.name)
  var held = List<Int>(), held_ms = 0
  for pulse in 0..100 {
    settings = List.filled_by(4, id => "{names[id]}={2000 * ((masks[pulse % 2] >> id) & 1)}")
    _ = attempt(edit trial.session, "pressure {settings.join(" ")}")
    expect trial.session.answer("run 10").contains("ok ratio=")

    shown = status_of(edit trial.session)
    gearing = trial.model.gearing(gripping(shown))
    is_harmful = gearing is :locked or (gearing.is_reverse() and shown.output_rpm > 0)
    held_ms = if is_harmful and gripping(shown) == held { held_ms + 10 } else { 0 }
    held = gripping(shown)
    expect held_ms < 500
  }
}

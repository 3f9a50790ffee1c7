// Tests `diagnose`, first by examples and then against a slow model.
import random
import ./helpers { eight_speed, examples, gear_set, is_clean, pick, three_speed }
import ./interlocks { band_refusal, reverse_refusal }
import ./scenes { attempt, built, clutch_names, given, stand_of, wear_commands }
import ./session { Session }

test "a flare blames both clutches of its shift, until another shift tells them apart" {
  var session = built(three_speed, "wear direct light; motor 2500; load 400; shift forward band")
  expect session.answer("diagnose").ends_with("ok verdict=undecided\n")

  expect session.answer("shift forward direct").contains("flare")
  expect session.answer("diagnose") == """
    suspect clutch=direct wear=light,medium
    suspect clutch=band wear=light
    ok verdict=worn

    """

  given(edit session, "shift forward low")
  expect is_clean(session.answer("shift forward band"))
  expect session.answer("diagnose") == "suspect clutch=direct wear=light,medium\nok verdict=worn\n"
}

test "a flare that the caller causes isn't blamed on wear" {
  var session = built(three_speed, "motor 2500; load 200; shift forward low")
  expect session.answer("shift forward band=150").contains("flare")
  expect session.answer("diagnose").ends_with("ok verdict=undecided\n")
}

test "a gearbox is called sound once it holds a load that any wear would have let slip" {
  var session = built("{gear_set}; clutch band holds a 150")
  given(edit session, "motor 3000; shift band; load 100; run 3000")
  expect session.answer("diagnose").ends_with("ok verdict=undecided\n")
  given(edit session, "load 450")
  expect not session.answer("run 5000").contains("slip")
  expect session.answer("diagnose") == "ok verdict=sound\n"
}

test "new wear starts the diagnosis again" {
  var session = built(three_speed)
  untested = session.answer("diagnose")
  given(edit session, "wear band heavy; motor 2500; load 200; shift forward band")
  expect session.answer("diagnose").ends_with("ok verdict=worn\n")
  given(edit session, "wear none")
  expect session.answer("diagnose") == untested
}

// Runs four steps of 100 ms, and returns those that flared, counting from 1.
fn Session.flaring_steps(edit self) -> List<Int> {
  var steps = List<Int>()
  for step in 1..=4 {
    if @answer("run 100").contains("flare") { steps.push(step) }
  }

  steps
}

const second_gear = "motor 2500; load 400; shift forward band"

test "a flare that's watched in steps blames only the wear that would flare in those steps" {
  var session = built(three_speed, "wear direct medium; {second_gear}; pressure band=0 direct=800")
  expect session.flaring_steps() == [2, 3]
  expect session.answer("diagnose") == "suspect clutch=direct wear=medium\nok verdict=worn\n"
}

test "the same flare in one run tells less" {
  var session = built(three_speed)
  given(edit session, "wear direct medium; {second_gear}; pressure band=0 direct=800; run 400")
  expect session.answer("diagnose") == """
    suspect clutch=direct wear=light,medium,heavy
    suspect clutch=band wear=light
    ok verdict=worn

    """
}

test "a clean shift that's watched in steps clears both of its clutches" {
  var session = built(three_speed, "{second_gear}; pressure band=0 direct=800")
  expect session.flaring_steps() == []
  expect session.answer("diagnose") == """
    suspect clutch=forward wear=light
    suspect clutch=low wear=light,medium,heavy
    ok verdict=undecided

    """
}

test "a wear is judged from the speeds that it would have left after the previous shift" {
  var session = built(three_speed, "wear low medium; motor 2500; load 400")
  expect session.answer("shift forward low").contains("slip")
  expect session.answer("shift forward band").contains("flare")
  expect session.answer("diagnose") == "suspect clutch=low wear=medium\nok verdict=worn\n"
}

test "steps find the eight-speed's worn clutch" {
  var session = built(eight_speed)
  given(edit session, "wear E heavy; motor 2500; load 400; shift A B C; pressure C=0 E=800")
  expect session.flaring_steps() == [3, 4]
  expect session.answer("diagnose") == "suspect clutch=E wear=heavy\nok verdict=worn\n"
}

test "the diagnosis starts from the stand as `wear` finds it, and ignores a refused command" {
  var session = built(three_speed, "{second_gear}; wear direct medium; pressure band=0 direct=800")
  expect session.answer("pressure low=800").starts_with("refused locked")
  expect session.flaring_steps() == [2, 3]
  expect session.answer("diagnose") == "suspect clutch=direct wear=medium\nok verdict=worn\n"
}

test "a flare from low pressure that's watched in steps clears the clutch that would flare more" {
  var session = built(three_speed)
  given(edit session, "motor 2500; load 200; shift forward low; pressure low=0 band=150")
  expect session.flaring_steps() == [3]
  expect session.answer("diagnose") == """
    suspect clutch=forward wear=light,medium
    suspect clutch=direct wear=light,medium,heavy
    suspect clutch=low wear=light
    ok verdict=undecided

    """
}

test "a wear stays a suspect though its gearbox would have had my pressures refused" {
  (real_wear, other_grade, commands, request, refusal) = each(
    (
      "band heavy",
      "light",
      "motor 3000; load 150; pressure forward=800 band=80; run 1500",
      "pressure band=90",
      band_refusal,
    ),
    (
      "forward heavy",
      "medium",
      "motor 2500; load 400; shift forward low",
      "pressure forward=0 direct=800",
      reverse_refusal,
    ),
  )
  var other = built(three_speed, "wear low {other_grade}; {commands}")
  expect other.answer(request) == refusal

  var session = built(three_speed, "wear {real_wear}; {commands}; {request}; run 10")
  expect session.answer("diagnose").contains("suspect clutch=low wear={other_grade}")
}

test "a flare that cold oil causes isn't blamed on wear" {
  var session = built(three_speed, "{second_gear}; oil 0")
  expect session.answer("shift forward direct").contains("flare")
  expect session.answer("diagnose").ends_with("ok verdict=undecided\n")
}

data LoggedRun { settings: Controls, duration_ms: RunMs, reply: Text }

// The slow model: a session, and what its caller has written down since the latest `wear`. It
// replays all those runs for each condition.
type Logbook { session: Session, start: Rig, runs: List<LoggedRun> = [] }

fn Logbook.new(description: Str) -> Logbook {
  session = built(description)
  Logbook { start: stand_of(session).state, session }
}

fn Logbook.send(edit self, line: Str) {
  reply = attempt(edit @session, line)
  if reply.starts_with("refused") { return }

  bench = stand_of(@session)
  duration_ms = match line.words().list() {
    ["wear", ..] => {
      @start = bench.state
      @runs.clear()
      return
    }
    ["shift", ..] => 2000
    ["run", ms] => ms.to_int() else panic("a run has a time")
    else => return
  }

  @runs.push(LoggedRun { settings: bench.controls, duration_ms, reply })
}

fn Logbook.fits(self, condition: Condition) -> Bool {
  var state = @start
  for logged in @runs {
    finished =
      rig.run(state, stand_of(@session).box, condition, logged.settings, logged.duration_ms)
    findings = finished.report.findings
    if (findings.flare is not none) != logged.reply.contains("flare ") { return false }
    if (findings.slip_rpm is not none) != logged.reply.contains("slip ") { return false }
    state = finished.rig
  }

  true
}

fn Logbook.expected_diagnosis(self) -> Text {
  var suspects = ""
  for id, clutch in stand_of(@session).box.clutches {
    grades = Wear.all.filter(grade => @fits(:worn(id, grade))).map(grade => Text(grade.name))
    if grades.size > 0 {
      suspects.add("suspect clutch={clutch.name} wear={grades.join(",")}\n")
    }
  }

  verdict = if not @fits(:sound) { "worn" } else if suspects == "" { "sound" } else { "undecided" }
  "{suspects}ok verdict={verdict}\n"
}

fn Logbook.check_diagnosis(edit self) {
  expect @session.answer("diagnose") == @expected_diagnosis()
  expect @fits(stand_of(@session).condition)
}

// Selects a gear as `shift` does, but lets no time pass.
fn Logbook.select(edit self, gear: Str, kpa: Int) {
  settings =
    clutch_names(@session).map(name => "{name}={if gear.words().has(name) { kpa } else { 0 }}")
  @send("pressure {settings.join(" ")}")
}

test "running up the gears in steps, with any wear, lists exactly the wears that fit" {
  set_time_limit(120s)
  (description, gears) = each(examples)
  var book = Logbook(description)
  for line in [each(wear_commands(book.session)), "motor 2500", "load 400"] { book.send(line) }
  for gear in gears[..gears.size - 1] {
    book.select(gear, 800)
    for _ in 0..12 { book.send("run 100") }
  }

  book.check_diagnosis()
}

test "any session lists exactly the wears that fit, however its time is divided" (seed: u64) {
  set_time_limit(120s)
  var rng = random.new(seed)
  (description, gears) = pick(edit rng, examples)
  var book = Logbook(description)
  (names, wears) = (clutch_names(book.session), wear_commands(book.session))
  if rng.below(4) > 0 { book.send(pick(edit rng, wears)) }
  book.send("motor 2500")
  for _ in 0..12 {
    match rng.below(14) {
      0 => book.send(pick(edit rng, wears))
      1 => book.send("motor {1000 * rng.below(6)}")
      2 | 3 => book.send("load {100 * rng.below(6)}")
      4 => book.send("pressure {pick(edit rng, names)}={pick(edit rng, [0, 800])}")
      5 | 6 => book.send("shift {pick(edit rng, gears)}")
      7 | 8 => book.send("oil {rng.below(151)}")
      else => book.select(pick(edit rng, gears), pick(edit rng, [60, 150, 800, 800, 2000]))
    }

    longest_ms = pick(edit rng, [5, 100, 100, 500])
    for _ in 0..rng.below(6) { book.send("run {1 + rng.below(longest_ms)}") }
    if rng.below(6) == 0 { book.check_diagnosis() }
  }

  book.check_diagnosis()
}

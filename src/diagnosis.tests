// Compares `diagnose` with a slow model, which keeps every run since the latest `wear` and replays
// them all for each condition.
import random
import ./helpers { examples, pick }
import ./scenes { attempt, built, clutch_names, stand_of, wear_commands }
import ./session { Session }

data LoggedRun { settings: Controls, duration_ms: RunMs, reply: Text }

// A session, and what its caller has written down since the latest `wear`.
type Logbook { session: Session, start: Rig, runs: List<LoggedRun> = [] }

fn Logbook.new(description: Str) -> Logbook {
  session = built(description)
  Logbook { start: stand_of(session).state, session }
}

fn Logbook.send(edit self, line: Str) {
  reply = attempt(edit @session, line)
  if reply.starts_with("refused") { return }

  bench = stand_of(@session)
  duration_ms = match line.words().list() {
    ["wear", ..] => {
      @start = bench.state
      @runs.clear()
      return
    }
    ["shift", ..] => 2000
    ["run", ms] => ms.to_int() else panic("a run has a time")
    else => return
  }

  @runs.push(LoggedRun { settings: bench.controls, duration_ms, reply })
}

fn Logbook.fits(self, condition: Condition) -> Bool {
  var state = @start
  for logged in @runs {
    finished =
      rig.run(state, stand_of(@session).box, condition, logged.settings, logged.duration_ms)
    findings = finished.report.findings
    if (findings.flare is not none) != logged.reply.contains("flare ") { return false }
    if (findings.slip_rpm is not none) != logged.reply.contains("slip ") { return false }
    state = finished.rig
  }

  true
}

fn Logbook.expected_diagnosis(self) -> Text {
  var suspects = ""
  for id, clutch in stand_of(@session).box.clutches {
    grades = Wear.all.filter(grade => @fits(:worn(id, grade))).map(grade => Text(grade.name))
    if grades.size > 0 {
      suspects.add("suspect clutch={clutch.name} wear={grades.join(",")}\n")
    }
  }

  verdict = if not @fits(:sound) { "worn" } else if suspects == "" { "sound" } else { "undecided" }
  "{suspects}ok verdict={verdict}\n"
}

fn Logbook.check_diagnosis(edit self) {
  expect @session.answer("diagnose") == @expected_diagnosis()
  expect @fits(stand_of(@session).condition)
}

// Selects a gear as `shift` does, but lets no time pass.
fn Logbook.select(edit self, gear: Str, kpa: Int) {
  settings =
    clutch_names(@session).map(name => "{name}={if gear.words().has(name) { kpa } else { 0 }}")
  @send("pressure {settings.join(" ")}")
}

test "running up the gears in steps, with any wear, lists exactly the wears that fit" {
  set_time_limit(120s)
  (description, gears) = each(examples)
  var book = Logbook(description)
  for line in [each(wear_commands(book.session)), "motor 2500", "load 400"] { book.send(line) }
  for gear in gears[..gears.size - 1] {
    book.select(gear, 800)
    for _ in 0..12 { book.send("run 100") }
  }

  book.check_diagnosis()
}

test "any session lists exactly the wears that fit, however its time is divided" (seed: u64) {
  set_time_limit(120s)
  var rng = random.new(seed)
  (description, gears) = pick(edit rng, examples)
  var book = Logbook(description)
  (names, wears) = (clutch_names(book.session), wear_commands(book.session))
  if rng.below(4) > 0 { book.send(pick(edit rng, wears)) }
  book.send("motor 2500")
  for _ in 0..12 {
    match rng.below(14) {
      0 => book.send(pick(edit rng, wears))
      1 => book.send("motor {1000 * rng.below(6)}")
      2 | 3 => book.send("load {100 * rng.below(6)}")
      4 => book.send("pressure {pick(edit rng, names)}={pick(edit rng, [0, 800])}")
      5 | 6 => book.send("shift {pick(edit rng, gears)}")
      7 | 8 => book.send("oil {rng.below(151)}")
      else => book.select(pick(edit rng, gears), pick(edit rng, [60, 150, 800, 800, 2000]))
    }

    longest_ms = pick(edit rng, [5, 100, 100, 500])
    for _ in 0..rng.below(6) { book.send("run {1 + rng.below(longest_ms)}") }
    if rng.below(6) == 0 { book.check_diagnosis() }
  }

  book.check_diagnosis()
}

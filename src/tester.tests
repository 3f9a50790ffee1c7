// Tests `test` through its replies.
import random
import ./gear_model { random_description }
import ./helpers { eight_speed, field, lines_of, number, pick, three_speed }
import ./rehearsal
import ./scenes {
  attempt, built, built_unless_locked, clutch_names, given, overheat_forward, stand_of,
  wear_commands,
}
import ./session { Session }
import ./status { Status, status_of }

const shuttle = """
  gearset double sun input 30 ring ring 78 carrier output
  clutch ahead joins input output 400
  clutch astern holds ring 600

  """

// The smaller its sun, the faster that spins, and the harder it throws the output as it slows.
fn overdrive(sun_teeth: Int) -> Text {
  """
    gearset single sun s {sun_teeth} ring output 70 carrier input
    clutch direct joins input s 300
    clutch od holds s 300

    """
}

fn is_settled(diagnosis: Str) -> Bool {
  diagnosis == "ok verdict=sound\n"
    or (diagnosis.lines().size == 2 and diagnosis.ends_with("worn\n") and not diagnosis.has(','))
}

// Runs a test, and sends its steps by hand to a copy of the session, checking each rule of a test
// that shows in the replies. Returns what follows the steps.
fn checked_test(edit session: Session, rpm: Int, nm: Int) -> Text {
  var by_hand = copy session
  first = status_of(edit session)
  reply = session.answer("test {rpm} {nm}")

  var record = "", spent_ms = 0
  for line in lines_of(reply, "step ") {
    step = line.trim_prefix("step ")
    before = status_of(edit by_hand)
    if is_settled(by_hand.answer("diagnose")) { expect record != "" and is_stopping(step) }

    answer = by_hand.answer(step).lines().map(each_line => "{each_line}\n")
    expect answer[answer.size - 1].starts_with("ok")
    record.add("{line}\n" + answer[..answer.size - 1].join(""))
    if step.strip_prefix("run ") is some(ms) {
      spent_ms += ms.to_int() else panic("a run has a time")
      expect before.motor_rpm <= rpm and before.load_nm <= nm
      check_heat(before, answer.join(""))
    }

    if step.starts_with("oil ") { expect first.oil_c > 80 }
    check_oil(status_of(edit by_hand), first.oil_c)
  }

  expect spent_ms <= 600_000
  for query in ["status", "trace", "diagnose"] {
    expect session.answer(query) == by_hand.answer(query)
  }

  last = status_of(edit session)
  expect last.is_at_rest() and last.load_nm == first.load_nm and last.oil_c == first.oil_c
  result = reply.strip_prefix(record) else panic("the record isn't what the steps answer by hand")
  unused = lines_of(result, "unused clutch=").map(line => "{line}\n").join("")
  expect result == unused + session.answer("diagnose")
  result
}

fn is_stopping(step: Str) -> Bool {
  match step.words().list() {
    ["motor", "0"] | ["load", _] | ["oil", _] | ["run", _] => true
    ["pressure", ..] => step.count("=") == step.count("=0")
    else => false
  }
}

// The oil is never above the caller's, and only below it while the stand is at rest.
fn check_oil(shown: Status, callers_c: Int) {
  expect shown.oil_c == callers_c or (shown.oil_c < callers_c and shown.is_at_rest())
}

// Only a clutch that was already overheated may be hot in a run.
fn check_heat(before: Status, report: Str) {
  for clutch in before.clutches.filter(clutch => not clutch.is_overheated) {
    expect not report.contains("overheated clutch={clutch.name}\n")
    expect not report.contains("cooled=")
    expect (field(report, "heat clutch={clutch.name} ", "peak_c") else 0) <= 200
  }
}

fn blames(clutch: Str, grade: Str) -> Text {
  "suspect clutch={clutch} wear={grade}\nok verdict=worn\n"
}

// What a test should find after this `wear` command.
fn settled_as(wear: Str) -> Text {
  if wear.words().list() is [_, clutch, grade] {
    blames(clutch, grade)
  } else {
    "ok verdict=sound\n"
  }
}

test "a sound gearbox is passed, with the load put back, and a second test has no steps" {
  var session = built(each(three_speed, eight_speed), "load 900")
  var other = copy session
  expect checked_test(edit session, 2000, 150) == "ok verdict=sound\n"
  expect not other.answer("test").contains("overheated")
  expect other.answer("status") == session.answer("status")
  expect session.answer("test") == "ok verdict=sound\n"
}

test "each wear of the three-speed is named" {
  (clutch, grade) = (each("forward", "direct", "band", "low"), each("light", "medium", "heavy"))
  var session = built(three_speed, "wear {clutch} {grade}")
  expect checked_test(edit session, 2000, 150) == blames(clutch, grade)
}

test "each wear of the eight-speed is named" {
  (clutch, grade) = (each("A", "B", "C", "D", "E"), each("light", "medium", "heavy"))
  var session = built(eight_speed, "wear {clutch} {grade}")
  expect checked_test(edit session, 2000, 150) == blames(clutch, grade)
}

test "both examples are settled in the coldest oil and in the hottest" {
  set_time_limit(120s)
  var session = built(each(three_speed, eight_speed), "oil {each(0, 150)}")
  wear = each(wear_commands(session))
  expect session.answer(wear) == "ok\n"
  expect checked_test(edit session, 2000, 150) == settled_as(wear)
}

test "a new wear is named by the next test" {
  var session = built(eight_speed, "wear D light; test; wear B heavy")
  expect checked_test(edit session, 2000, 150) == blames("B", "heavy")
}

test "a test keeps to lower numbers" {
  var session = built(three_speed, "wear band medium")
  (rpm, nm) = each((1200, 80), (2000, 0), (30, 1))
  expect checked_test(edit session, rpm, nm) == blames("band", "medium")
}

test "a clutch that only reverse uses is tested, and one that no gear uses stays a suspect" {
  var session = built("{shuttle}clutch park holds output 500", "wear astern medium")
  expect checked_test(edit session, 2000, 150)
    == "unused clutch=park\n" + blames("astern", "medium")
  expect session.answer("wear none") == "ok\n"
  expect checked_test(edit session, 2000, 150) == """
    unused clutch=park
    suspect clutch=park wear=light,medium,heavy
    ok verdict=undecided

    """
}

test "a test waits for a clutch that's overheated when it starts" {
  var session = built(three_speed, "{overheat_forward}; wear direct light")
  expect session.answer("status").contains(" temperature_c=861 overheated=true\n")
  var other = copy session
  expect checked_test(edit session, 2000, 150) == blames("direct", "light")

  (cooling, rest) = other.answer("test").cut_text("step pressure ")
  expect lines_of(cooling, "overheated") == ["overheated clutch=forward"]
  expect rest is some(later) and not later.contains("overheated")
}

test "a test waits for an overheated clutch in any oil" {
  set_time_limit(120s)
  oil_c = each(0, 81, 119, 120, 150)
  var session = built(three_speed, "{overheat_forward}; oil {oil_c}; wear band light")
  expect checked_test(edit session, 2000, 150) == blames("band", "light")
}

// The time to reply goes with the time that's simulated.
test "a test takes no longer in oil just under 120 C than at 80 C" {
  [usual_ms, hot_ms] = [80, 119].map(oil_c => {
    var session = built(three_speed, "{overheat_forward}; oil {oil_c}; wear band light")
    lines_of(session.answer("test"), "step run ")
      .sum(line => line.trim_prefix("step run ").to_int() else panic("a run has a time"))
  }) else panic("there are two oils")

  expect hot_ms <= usual_ms
}

test "a test doesn't wait for a clutch to get cooler than the oil" {
  var session = built(three_speed, "oil 150; run 60000; oil 120; run 60000; wear low light")
  var other = copy session
  expect checked_test(edit session, 2000, 150) == blames("low", "light")
  expect other.answer("test").starts_with("step load 150\nstep motor 40\n")
}

test "a test in hot oil cools a clutch that would be overheated with another wear" {
  var session = built(three_speed, """
    wear band medium; oil 135; motor 4000; load 20; shift forward direct
    shift forward low; load 1000; motor 0; shift; run 2000
    """)
  expect status_of(edit session).overheated() == []
  expect checked_test(edit session, 2000, 150) == blames("band", "medium")
  expect session.answer("status").starts_with("stand motor_rpm=0 load_nm=1000 oil_c=135\n")
}

test "a test turns hot oil down to cool an overheated clutch, and then puts it back" {
  var session = built(three_speed, "{overheat_forward}; oil 130; wear band light")
  var other = copy session
  expect checked_test(edit session, 2000, 150) == blames("band", "light")
  expect lines_of(other.answer("test"), "step oil") == ["step oil 80", "step oil 130"]
}

test "a test leaves hot oil alone if no clutch is overheated" {
  before = each("oil 150", "oil 150; run 60000", "oil 150; run 60000; oil 119")
  var session = built(three_speed, "{before}; wear band light")
  reply = session.answer("test")
  expect reply.ends_with(blames("band", "light")) and not reply.contains("step oil")
}

// The clutch is too weak to tell anything, so the wait for it is the last thing that's done.
test "a test that ends after a wait puts the oil back" {
  var session = built(
    "gearset single sun input 1 ring ring 250 carrier output; clutch c holds ring 1",
    "motor 10000; load 100; shift c; run 60000; motor 0; shift; oil 130; wear none",
  )
  var other = copy session
  _ = checked_test(edit session, 21, 100)
  expect lines_of(other.answer("test 21 100"), "step ").last() == "step oil 130"
}

test "a sound three-speed is passed though the oil keeps a clutch overheated" {
  var session = built(three_speed, "{overheat_forward}; oil {each(120, 150)}; wear none")
  expect checked_test(edit session, 2000, 150) == "ok verdict=sound\n"
}

// Only `B` is overheated. The three strongest gears for `C` all need it.
test "a test only turns the oil down if it can't do without the overheated clutch" {
  wear = each("wear C light", "wear B light", "wear none")
  var session = built(eight_speed, """
    motor 3000; load 2000; shift A=2000 B=100 C=2000; run 3000; motor 0; shift
    oil 150; {wear}
    """)
  expect status_of(edit session).overheated() == ["B"]
  var other = copy session
  expect checked_test(edit session, 2000, 150) == settled_as(wear)
  expect other.answer("test").contains("step oil") == (wear != "wear C light")
}

test "a test waits for shafts that still spin, and for pistons that haven't returned" {
  unready = each(
    "motor 10000; run 1000; motor 0",
    "motor 10000; shift direct; shift; motor 0",
    "shift forward low; pressure forward=0 low=0; run 360",
  )
  var session = built(three_speed, "load 500; {unready}; wear forward medium")
  expect checked_test(edit session, 2000, 150) == blames("forward", "medium")
}

test "with no load allowed, a test waits for a warm two-speed whose input still spins" {
  var session = built(overdrive(30), """
    wear od light
    oil 125; run 60000; run 30000; oil 80; load 200; motor 3000; run 2000; motor 0
    """)
  expect checked_test(edit session, 2000, 0) == blames("od", "light")
}

test "with no load allowed, a test waits for a warm eight-speed whose input still spins" {
  var session = built(eight_speed, """
    wear D medium; oil 135; run 60000; run 10000; oil 20; load 5000
    motor 10000; shift B; pressure B=0; run 500; motor 0
    """)
  expect checked_test(edit session, 2000, 0) == blames("D", "medium")
}

test "a test waits for an output that coasts for longer than the longest run" {
  idlers = List.filled_by(3, i => "gearset single sun idler{i} 25 ring output 70 carrier input")
  var session = built(
    overdrive(25) + idlers.join(";"),
    "wear od light; load 10000; motor 10000; run 10000; motor 0",
  )
  var coasting = copy session
  given(edit coasting, "load 0")
  expect number(coasting.answer("run 60000"), "ok", "output_rpm") != 0
  expect checked_test(edit session, 2000, 0) == blames("od", "light")
}

// Each gearbox slips, but only one with a heavily worn `forward` fails to move its output.
test "a test goes on from a diagnosis in which other gearboxes would still be turning" {
  var session = built(three_speed, """
    wear forward heavy; load 100; motor 2000
    pressure forward=100 low=2000; run 1500; pressure forward=0 low=0; load 0; motor 0; run 500
    """)
  bench = stand_of(session)
  expect rehearsal.models(bench.evidence, bench.controls).any(model => not model.is_at_rest())
  expect checked_test(edit session, 2000, 0) == blames("forward", "heavy")
}

test "a weak clutch is tested at a lower speed, and a heavy gear train at a higher one" {
  description = each(
    "clutch c joins input output 1",
    """
      gearset single sun a 20 ring output 100 carrier b
      gearset single sun b 25 ring output 100 carrier input
      clutch c joins b output 1200
      """,
  )
  grade = each("light", "medium", "heavy")
  var session = built(description, "wear c {grade}")
  expect checked_test(edit session, 2000, 150) == blames("c", grade)
}

test "a weak clutch is tested with no load, if it can't hold the one that's allowed" {
  var session = built("""
    gearset single sun input 10 ring ring 250 carrier output
    clutch c holds ring 2
    """)
  expect checked_test(edit session, 2000, 150) == "ok verdict=sound\n"
}

test "a test that's too slow for any slip takes no steps, even to cool a clutch" {
  var session = built(three_speed, "{overheat_forward}; wear none")
  expect session.answer("test 20 150") == session.answer("diagnose")
}

// Returns none if the gear sets lock each other.
fn random_session(edit rng: random.Rng) -> Session? {
  description = pick(edit rng, [Text(three_speed), Text(shuttle), random_description(edit rng, 4)])
  var session = try built_unless_locked(description)
  expect session.answer("oil {pick(edit rng, [80, 80, 120, rng.below(151)])}") == "ok\n"
  session
}

// Works the stand hard, which may overheat a clutch and rule out some wears, and then lets it
// slow down, which usually brings it to rest.
fn abuse(edit session: Session, edit rng: random.Rng) {
  gears = lines_of(session.answer("chart"), "gear ")
  if gears.is_empty() { return }

  (_, clutches) = pick(edit rng, gears).cut_text("clutches=")
  names = (clutches else panic("a gear lists its clutches")).split(',').filter(name => name != "")
  settings = names.map(name => "{name}={pick(edit rng, [50, 200, 800])}").join(" ")
  given(edit session, "motor {pick(edit rng, [500, 3000])}; load {pick(edit rng, [100, 2000])}")

  // An earlier call may have overheated one of these clutches.
  _ = attempt(edit session, "shift {settings}")
  given(edit session, "motor 0; load {pick(edit rng, [0, 10_000, 10_000])}; shift")
}

test "on any gearbox, a test keeps its rules, and never clears the real wear" (seed: u64) {
  set_time_limit(120s)
  var rng = random.new(seed)
  var session = random_session(edit rng) else return
  wear = pick(edit rng, wear_commands(session))
  given(edit session, wear)
  if rng.below(3) == 0 { abuse(edit session, edit rng) }
  if not status_of(edit session).is_at_rest() {
    expect session.answer("test").starts_with("refused running: ")
    return
  }

  (rpm, nm) = (pick(edit rng, [0, 21, 100, 2000, 10_000]), pick(edit rng, [0, 10, 150, 10_000]))
  result = checked_test(edit session, rpm, nm)
  if wear.words().list() is [_, clutch, grade] {
    expect lines_of(result, "suspect clutch={clutch} ").any(line => line.contains(grade))
    expect not result.ends_with("verdict=sound\n")
  } else {
    expect not result.ends_with("verdict=worn\n")
  }
}

// Leaves an example at rest in any oil, with clutches that are warm or overheated, or that would be
// with another wear. Returns the latest `wear`.
fn work_example(edit session: Session, edit rng: random.Rng) -> Text {
  wear = pick(edit rng, wear_commands(session))
  given(edit session, wear)
  given(edit session, "oil {pick(edit rng, [80, 150])}")
  for _ in 0..rng.below(3) {
    abuse(edit session, edit rng)
    given(edit session, "load 10000; run 1000")
  }

  given(edit session, "oil {pick(edit rng, [119, 120, 150, rng.below(151)])}")
  if rng.below(2) == 0 { given(edit session, wear) }
  wear
}

test "either example is settled, whatever the oil and the heat" {
  set_time_limit(120s)
  var rng = random.new(u64(each(0..24)))
  var session = built(pick(edit rng, [three_speed, eight_speed]))
  wear = work_example(edit session, edit rng)
  expect checked_test(edit session, 2000, 150) == settled_as(wear)
}

// Leaves the input and the inner shafts spinning, while the load holds the output still. The
// clutches may be a little too warm to use, so that they'd be ready before the shafts are.
fn spin_up(edit session: Session, edit rng: random.Rng) {
  clutch = pick(edit rng, clutch_names(session))
  given(edit session, """
    oil 150; run {pick(edit rng, [1, 23_500, 24_000, 26_000])}
    load 10000; motor {pick(edit rng, [3000, 10_000])}
    shift {pick(edit rng, [clutch, "", ""])}; pressure {clutch}=0; run 500
    motor 0; oil {pick(edit rng, [0, 80, rng.below(151)])}
    """)
}

test "a gearbox is settled, whatever the load limit and the spin" {
  set_time_limit(120s)
  description = each(Text(three_speed), Text(eight_speed), overdrive(30), overdrive(10))
  var session = built(description), rng = random.new(u64(each(0..10)))
  wear = pick(edit rng, wear_commands(session))
  given(edit session, wear)
  spin_up(edit session, edit rng)
  nm = pick(edit rng, [0, 0, rng.below(20), 10_000])
  expect checked_test(edit session, 2000, nm) == settled_as(wear)
}

// Returns the steps, with a line after each run for any flare and any slip.
fn steps_and_symptoms(take session: Session, wear: Str) -> List<Text> {
  given(edit session, wear)
  session.answer("test").lines().filter_map(line => {
    (kind, _) = line.cut(' ')
    if kind == "step" { Text(line) } else if kind is "flare" | "slip" { Text(kind) } else { none }
  })
}

test "two wears get the same steps until their symptoms differ" (seed: u64) {
  set_time_limit(120s)
  var rng = random.new(seed)
  session = random_session(edit rng) else return
  a = steps_and_symptoms(session, pick(edit rng, wear_commands(session)))
  b = steps_and_symptoms(session, pick(edit rng, wear_commands(session)))

  var at = 0
  while at < a.size and a.get(at) == b.get(at) { at += 1 }
  expect a == b or [a.get(at), b.get(at)].any(line => line is some("flare") | some("slip"))
}

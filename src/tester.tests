// Tests `test` through its replies. Its waits and its handling of the oil are in preparation.tests.
import random
import tasks
import ./checked_test { blames, checked_test, settled_as, steps_of }
import ./gear_model { random_description }
import ./helpers { eight_speed, lines_of, pick, three_speed }
import ./scenes {
  abuse, built, built_unless_locked, described, given, overheat_forward, wear_commands,
}
import ./session { Session }
import ./status { status_of }

const running_refusal =
  "refused running: a test needs the motor at 0, the output stopped and every clutch drained\n"

test "a test needs a built gearbox, and both of its numbers or neither" {
  var session = described(three_speed)
  expect session.answer("test") == "error describe a gearbox and build it first\n"
  given(edit session, "build")
  expect session.answer(each("test 2000", "test 2000 150 1")) == "error usage: test [RPM NM]\n"
  expect session.answer(each("test 10001 150", "test 2000 -1")).starts_with("error ")
  expect session.answer("help").contains("usage test [RPM NM]\n")
}

test "a test is refused while a clutch drains or the motor is on" {
  var session = built(three_speed, "pressure forward=800; run 500; pressure forward=0; run 100")
  expect status_of(edit session).plates_kpa(["forward"]) == [190]
  before = session.answer("status")
  expect session.answer("test") == running_refusal
  expect session.answer("status") == before
  given(edit session, "run 1000; motor 1")
  expect session.answer("test") == running_refusal
  given(edit session, "motor 0; test")
}

test "a test is refused while a clutch is set to any pressure" {
  var session = built(three_speed, "pressure low=1")
  expect session.answer("test") == running_refusal
}

test "a test is refused exactly until the output is shown as stopped, in either direction" {
  var session = built(three_speed)
  given(edit session, "motor 100; shift {each("forward low", "direct low")}; shift; motor 0")
  expect status_of(edit session).output_rpm != 0
  while status_of(edit session).output_rpm != 0 {
    expect session.answer("test 0 0") == running_refusal
    given(edit session, "run 1")
  }

  given(edit session, "test 0 0")
}

test "a canceled test changes nothing" {
  var session = built(three_speed)
  before = session.answer("status") + session.answer("diagnose")
  expect tasks.limit_waits(0s, () => session.answer("test")) == "error the run was canceled\n"
  expect session.answer("status") + session.answer("diagnose") == before
}

test "a test with no speed learns nothing" {
  var session = built(three_speed)
  expect session.answer("test 0 150") == """
    suspect clutch=forward wear=light,medium,heavy
    suspect clutch=direct wear=light,medium,heavy
    suspect clutch=band wear=light,medium,heavy
    suspect clutch=low wear=light,medium,heavy
    ok verdict=undecided

    """
}

test "a test names the clutches that no gear uses, in the order described" {
  var session = built("clutch park holds output 500\n{three_speed}clutch brake holds input 500\n")
  reply = session.answer("test 0 0")
  expect reply == "unused clutch=park\nunused clutch=brake\n" + session.answer("diagnose")
}

test "a gearbox with no clutches has one gear, and is passed with no steps" {
  var session = described("gearset single sun case 30 ring input 70 carrier output")
  expect session.answer("chart") == "gear ratio=10/7 about=1.429 clutches=\nok\n"
  given(edit session, "build")
  expect session.answer("test") == "ok verdict=sound\n"
}

test "a light wear of `forward` takes just these two rounds" {
  var session = built(three_speed, "wear forward light")
  expect steps_of(session.answer("test")) == [
    "load 150",
    "motor 40",
    "pressure forward=1 low=2000",
    "run 2500",
    "pressure forward=2000",
    "run 20",
    "run 10",
    "motor 0",
    "pressure forward=0 low=0",
    "run 1000",
    "motor 40",
    "pressure forward=1 low=2000",
    "run 2500",
    "pressure forward=2000",
    "run 50",
    "run 10",
    "motor 0",
    "pressure forward=0 low=0",
    "run 1000",
    "load 0",
  ]
}

const shuttle = """
  gearset double sun input 30 ring ring 78 carrier output
  clutch ahead joins input output 400
  clutch astern holds ring 600

  """

test "a sound gearbox is passed, with the load put back, and a second test has no steps" {
  var session = built(each(three_speed, eight_speed), "load 900")
  var other = copy session
  expect checked_test(edit session, 2000, 150) == "ok verdict=sound\n"
  expect not other.answer("test").contains("overheated")
  expect other.answer("status") == session.answer("status")
  expect session.answer("test") == "ok verdict=sound\n"
}

test "each wear of the three-speed is named" {
  (clutch, grade) = (each("forward", "direct", "band", "low"), each("light", "medium", "heavy"))
  var session = built(three_speed, "wear {clutch} {grade}")
  expect checked_test(edit session, 2000, 150) == blames(clutch, grade)
}

test "each wear of the eight-speed is named" {
  (clutch, grade) = (each("A", "B", "C", "D", "E"), each("light", "medium", "heavy"))
  var session = built(eight_speed, "wear {clutch} {grade}")
  expect checked_test(edit session, 2000, 150) == blames(clutch, grade)
}

test "both examples are settled in the coldest oil and in the hottest" {
  set_time_limit(120s)
  var session = built(each(three_speed, eight_speed), "oil {each(0, 150)}")
  wear = each(wear_commands(session))
  expect session.answer(wear) == "ok\n"
  expect checked_test(edit session, 2000, 150) == settled_as(wear)
}

test "a new wear is named by the next test" {
  var session = built(eight_speed, "wear D light; test; wear B heavy")
  expect checked_test(edit session, 2000, 150) == blames("B", "heavy")
}

test "a test keeps to lower numbers" {
  var session = built(three_speed, "wear band medium")
  (rpm, nm) = each((1200, 80), (2000, 0), (30, 1))
  expect checked_test(edit session, rpm, nm) == blames("band", "medium")
}

test "a clutch that only reverse uses is tested, and one that no gear uses stays a suspect" {
  var session = built("{shuttle}clutch park holds output 500", "wear astern medium")
  expect checked_test(edit session, 2000, 150)
    == "unused clutch=park\n" + blames("astern", "medium")
  expect session.answer("wear none") == "ok\n"
  expect checked_test(edit session, 2000, 150) == """
    unused clutch=park
    suspect clutch=park wear=light,medium,heavy
    ok verdict=undecided

    """
}

test "a weak clutch is tested at a lower speed, and a heavy gear train at a higher one" {
  description = each(
    "clutch c joins input output 1",
    """
      gearset single sun a 20 ring output 100 carrier b
      gearset single sun b 25 ring output 100 carrier input
      clutch c joins b output 1200
      """,
  )
  grade = each("light", "medium", "heavy")
  var session = built(description, "wear c {grade}")
  expect checked_test(edit session, 2000, 150) == blames("c", grade)
}

test "a weak clutch is tested with no load, if it can't hold the one that's allowed" {
  var session = built("""
    gearset single sun input 10 ring ring 250 carrier output
    clutch c holds ring 2
    """)
  expect checked_test(edit session, 2000, 150) == "ok verdict=sound\n"
}

test "a test that's too slow for any slip takes no steps, even to cool a clutch" {
  var session = built(three_speed, "{overheat_forward}; wear none")
  expect session.answer("test 20 150") == session.answer("diagnose")
}

// Returns none if the gear sets lock each other.
fn random_session(edit rng: random.Rng) -> Session? {
  description = pick(edit rng, [Text(three_speed), Text(shuttle), random_description(edit rng, 4)])
  var session = try built_unless_locked(description)
  expect session.answer("oil {pick(edit rng, [80, 80, 120, rng.below(151)])}") == "ok\n"
  session
}

test "on any gearbox, a test keeps its rules, and never clears the real wear" (seed: u64) {
  set_time_limit(120s)
  var rng = random.new(seed)
  var session = random_session(edit rng) else return
  wear = pick(edit rng, wear_commands(session))
  given(edit session, wear)
  if rng.below(3) == 0 { abuse(edit session, edit rng) }
  if not status_of(edit session).is_at_rest() {
    expect session.answer("test").starts_with("refused running: ")
    return
  }

  (rpm, nm) = (pick(edit rng, [0, 21, 100, 2000, 10_000]), pick(edit rng, [0, 10, 150, 10_000]))
  result = checked_test(edit session, rpm, nm)
  if wear.words().list() is [_, clutch, grade] {
    expect lines_of(result, "suspect clutch={clutch} ").any(line => line.contains(grade))
    expect not result.ends_with("verdict=sound\n")
  } else {
    expect not result.ends_with("verdict=worn\n")
  }
}

// Returns the steps, with a line after each run for any flare and any slip.
fn steps_and_symptoms(take session: Session, wear: Str) -> List<Text> {
  given(edit session, wear)
  session.answer("test").lines().filter_map(line => {
    (kind, _) = line.cut(' ')
    if kind == "step" { Text(line) } else if kind is "flare" | "slip" { Text(kind) } else { none }
  })
}

test "two wears get the same steps until their symptoms differ" (seed: u64) {
  set_time_limit(120s)
  var rng = random.new(seed)
  session = random_session(edit rng) else return
  a = steps_and_symptoms(session, pick(edit rng, wear_commands(session)))
  b = steps_and_symptoms(session, pick(edit rng, wear_commands(session)))

  var at = 0
  while at < a.size and a.get(at) == b.get(at) { at += 1 }
  expect a == b or [a.get(at), b.get(at)].any(line => line is some("flare") | some("slip"))
}

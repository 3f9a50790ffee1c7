// When `test` waits, and when it turns the oil down.
import random
import ./checked_test { blames, checked_test, settled_as, steps_of }
import ./helpers { eight_speed, lines_of, number, pick, three_speed }
import ./rehearsal
import ./scenes { abuse, built, clutch_names, given, overheat_forward, stand_of, wear_commands }
import ./session { Session }
import ./status { status_of }

test "a test waits for a clutch that's overheated when it starts" {
  var session = built(three_speed, "{overheat_forward}; wear direct light")
  expect session.answer("status").contains(" temperature_c=861 overheated=true\n")
  var other = copy session
  expect checked_test(edit session, 2000, 150) == blames("direct", "light")

  (cooling, rest) = other.answer("test").cut_text("step pressure ")
  expect lines_of(cooling, "overheated") == ["overheated clutch=forward"]
  expect rest is some(later) and not later.contains("overheated")
}

test "a test waits for an overheated clutch in any oil" {
  set_time_limit(120s)
  oil_c = each(0, 81, 119, 120, 150)
  var session = built(three_speed, "{overheat_forward}; oil {oil_c}; wear band light")
  expect checked_test(edit session, 2000, 150) == blames("band", "light")
}

// The time to reply goes with the time that's simulated.
test "a test takes no longer in oil just under 120 C than at 80 C" {
  [usual_ms, hot_ms] = [80, 119].map(oil_c => {
    var session = built(three_speed, "{overheat_forward}; oil {oil_c}; wear band light")
    lines_of(session.answer("test"), "step run ")
      .sum(line => line.trim_prefix("step run ").to_int() else panic("a run has a time"))
  }) else panic("there are two oils")

  expect hot_ms <= usual_ms
}

test "a test doesn't wait for a clutch to get cooler than the oil" {
  var session = built(three_speed, "oil 150; run 60000; oil 120; run 60000; wear low light")
  var other = copy session
  expect checked_test(edit session, 2000, 150) == blames("low", "light")
  expect other.answer("test").starts_with("step load 150\nstep motor 40\n")
}

test "a test in hot oil cools a clutch that would be overheated with another wear" {
  var session = built(three_speed, """
    wear band medium; oil 135; motor 4000; load 20; shift forward direct
    shift forward low; load 1000; motor 0; shift; run 2000
    """)
  expect status_of(edit session).overheated() == []
  expect checked_test(edit session, 2000, 150) == blames("band", "medium")
  expect session.answer("status").starts_with("stand motor_rpm=0 load_nm=1000 oil_c=135\n")
}

test "a test turns hot oil down to cool an overheated clutch, and then puts it back" {
  var session = built(three_speed, "{overheat_forward}; oil 130; wear band light")
  var other = copy session
  expect checked_test(edit session, 2000, 150) == blames("band", "light")
  expect lines_of(other.answer("test"), "step oil") == ["step oil 80", "step oil 130"]
}

test "a test tries the gear without the overheated clutch, and only then waits in cooler oil" {
  var session = built(three_speed, "{overheat_forward}; oil 130; wear band light")
  steps = steps_of(session.answer("test"))
  at = try steps.find("oil 80")

  // Each round begins its pressures by holding one clutch back, at 1 kPa.
  held_back = steps[..at].filter(step => step.words().any(word => word.ends_with("=1")))
  expect held_back == ["pressure direct=1 low=2000", "pressure direct=2000 low=1"]
  expect steps[at..at + 4] == ["oil 80", "run 60000", "run 24000", "oil 130"]
  expect steps.last() == "load 2000"
}

test "a test leaves hot oil alone if no clutch is overheated" {
  before = each("oil 150", "oil 150; run 60000", "oil 150; run 60000; oil 119")
  var session = built(three_speed, "{before}; wear band light")
  reply = session.answer("test")
  expect reply.ends_with(blames("band", "light")) and not reply.contains("step oil")
}

// The clutch is too weak to tell anything, so the wait for it is the last thing that's done.
test "a test that ends after a wait puts the oil back" {
  var session = built(
    "gearset single sun input 1 ring ring 250 carrier output; clutch c holds ring 1",
    "motor 10000; load 100; shift c; run 60000; motor 0; shift; oil 130; wear none",
  )
  var other = copy session
  _ = checked_test(edit session, 21, 100)
  expect lines_of(other.answer("test 21 100"), "step ").last() == "step oil 130"
}

test "a sound three-speed is passed though it starts overheated, in oil too hot to cool it" {
  var session = built(three_speed, "{overheat_forward}; oil {each(120, 150)}; wear none")
  expect checked_test(edit session, 2000, 150) == "ok verdict=sound\n"
}

// Only `B` is overheated. The three strongest gears for `C` all need it.
test "a test only turns the oil down if it can't do without the overheated clutch" {
  wear = each("wear C light", "wear B light", "wear none")
  var session = built(eight_speed, """
    motor 3000; load 2000; shift A=2000 B=100 C=2000; run 3000; motor 0; shift
    oil 150; {wear}
    """)
  expect status_of(edit session).overheated() == ["B"]
  var other = copy session
  expect checked_test(edit session, 2000, 150) == settled_as(wear)
  expect other.answer("test").contains("step oil") == (wear != "wear C light")
}

// Leaves an example at rest in any oil, with clutches that are warm or overheated, or that would be
// with another wear. Returns the latest `wear`.
fn work_example(edit session: Session, edit rng: random.Rng) -> Text {
  wear = pick(edit rng, wear_commands(session))
  given(edit session, wear)
  given(edit session, "oil {pick(edit rng, [80, 150])}")
  for _ in 0..rng.below(3) {
    abuse(edit session, edit rng)
    given(edit session, "load 10000; run 1000")
  }

  given(edit session, "oil {pick(edit rng, [119, 120, 150, rng.below(151)])}")
  if rng.below(2) == 0 { given(edit session, wear) }
  wear
}

test "either example is settled, whatever the oil and the heat" {
  set_time_limit(120s)
  var rng = random.new(u64(each(0..24)))
  var session = built(pick(edit rng, [three_speed, eight_speed]))
  wear = work_example(edit session, edit rng)
  expect checked_test(edit session, 2000, 150) == settled_as(wear)
}

// The smaller its sun, the faster that spins, and the harder it throws the output as it slows.
fn overdrive(sun_teeth: Int) -> Text {
  """
    gearset single sun s {sun_teeth} ring output 70 carrier input
    clutch direct joins input s 300
    clutch od holds s 300

    """
}

test "a test waits for shafts that still spin, and for pistons that haven't returned" {
  unready = each(
    "motor 10000; run 1000; motor 0",
    "motor 10000; shift direct; shift; motor 0",
    "shift forward low; pressure forward=0 low=0; run 360",
  )
  var session = built(three_speed, "load 500; {unready}; wear forward medium")
  expect checked_test(edit session, 2000, 150) == blames("forward", "medium")
}

test "with no load allowed, a test waits for a warm two-speed whose input still spins" {
  var session = built(overdrive(30), """
    wear od light
    oil 125; run 60000; run 30000; oil 80; load 200; motor 3000; run 2000; motor 0
    """)
  expect checked_test(edit session, 2000, 0) == blames("od", "light")
}

test "with no load allowed, a test waits for a warm eight-speed whose input still spins" {
  var session = built(eight_speed, """
    wear D medium; oil 135; run 60000; run 10000; oil 20; load 5000
    motor 10000; shift B; pressure B=0; run 500; motor 0
    """)
  expect checked_test(edit session, 2000, 0) == blames("D", "medium")
}

test "a test waits for an output that coasts for longer than the longest run" {
  idlers = List.filled_by(3, i => "gearset single sun idler{i} 25 ring output 70 carrier input")
  var session = built(
    overdrive(25) + idlers.join(";"),
    "wear od light; load 10000; motor 10000; run 10000; motor 0",
  )
  var coasting = copy session
  given(edit coasting, "load 0")
  expect number(coasting.answer("run 60000"), "ok", "output_rpm") != 0
  expect checked_test(edit session, 2000, 0) == blames("od", "light")
}

// Each gearbox slips, but only one with a heavily worn `forward` fails to move its output.
test "a test goes on from a diagnosis in which other gearboxes would still be turning" {
  var session = built(three_speed, """
    wear forward heavy; load 100; motor 2000
    pressure forward=100 low=2000; run 1500; pressure forward=0 low=0; load 0; motor 0; run 500
    """)
  bench = stand_of(session)
  expect rehearsal.models(bench.evidence, bench.controls).any(model => not model.is_at_rest())
  expect checked_test(edit session, 2000, 0) == blames("forward", "heavy")
}

// Leaves the input and the inner shafts spinning, while the load holds the output still. The
// clutches may be a little too warm to use, so that they'd be ready before the shafts are.
fn spin_up(edit session: Session, edit rng: random.Rng) {
  clutch = pick(edit rng, clutch_names(session))
  given(edit session, """
    oil 150; run {pick(edit rng, [1, 23_500, 24_000, 26_000])}
    load 10000; motor {pick(edit rng, [3000, 10_000])}
    shift {pick(edit rng, [clutch, "", ""])}; pressure {clutch}=0; run 500
    motor 0; oil {pick(edit rng, [0, 80, rng.below(151)])}
    """)
}

test "a gearbox is settled, whatever the load limit and the spin" {
  set_time_limit(120s)
  description = each(Text(three_speed), Text(eight_speed), overdrive(30), overdrive(10))
  var session = built(description), rng = random.new(u64(each(0..10)))
  wear = pick(edit rng, wear_commands(session))
  given(edit session, wear)
  spin_up(edit session, edit rng)
  nm = pick(edit rng, [0, 0, rng.below(20), 10_000])
  expect checked_test(edit session, 2000, nm) == settled_as(wear)
}

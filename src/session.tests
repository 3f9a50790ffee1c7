import tasks
import ./helpers { eight_speed, examples, field, gear_set, three_speed }
import ./interlocks { band_refusal, reverse_refusal }
import ./scenes { built, described, first_reply, given }
import ./status { status_of }

test "comments and blank lines get no reply" {
  expect first_reply(each("", " \t", "# a gearbox")) == ""
  expect first_reply("{gear_set}  # the front set") == "ok\n"
}

test "a gearbox is described, then built, then operated" {
  var session = described(three_speed)
  expect session.answer("pressure low=800") == "error describe a gearbox and build it first\n"
  given(edit session, "build")
  expect session.answer(each("build", gear_set, "clutch x holds sun 100"))
    == "error the gearbox is already built\n"
  expect session.answer("ratio direct low") == "ok ratio=-24/11\n"
}

test "a shift applies the clutches that it names, and releases the rest" {
  var session = built(three_speed, "motor 2000; load 100; shift forward low")
  expect session.answer("shift forward band=600").contains("\nok ratio=35/24 ")
  expect status_of(edit session).plates_kpa(["forward", "band", "low"]) == [800, 600, 0]
  expect session.answer("shift").contains("ok ratio=neutral ")
}

test "a refused shift takes no time" {
  var session = built(three_speed, "motor 2000; load 100; shift forward low")
  before = session.answer("status") + session.answer("trace")
  expect session.answer(each("shift direct low", "shift forward band low")).starts_with("refused")
  expect session.answer("status") + session.answer("trace") == before
}

test "a canceled shift changes nothing" {
  var session = built(three_speed)
  before = session.answer("status")
  reply = tasks.limit_waits(0s, () => session.answer("shift forward low"))
  expect reply == "error the run was canceled\n"
  expect session.answer("status") == before
}

fn is_clean(reply: Str) -> Bool {
  reply.contains("engaged") and not reply.contains("flare") and not reply.contains("slip")
}

test "a sound gearbox shifts cleanly at the standard pressure" {
  (description, gears) = each(examples)
  upward = gears[..gears.size - 1]
  downward = upward[..upward.size - 1].reversed()
  var session = built(description, "motor 2000; load {each(0, 50, 150, 400)}")
  for clutches in upward + downward { expect is_clean(session.answer("shift {clutches}")) }
}

test "a shift flares if the new clutch fills late, whether from low pressure or a pause" {
  var session = built(three_speed, "motor 2500; load 200; shift forward low")
  reply = if each(true, false) {
    session.answer("shift forward band=150")
  } else {
    given(edit session, "pressure low=0; run 300")
    session.answer("shift forward band")
  }

  expect field(reply, "flare", "rise_rpm") is some(rpm) and rpm > 100
}

test "a clutch with too little pressure for the load slips" {
  var session = built(three_speed, "motor 2500; load 200")
  reply = session.answer("shift forward band=40")
  expect field(reply, "slip", "rpm") is some(rpm) and rpm > 1000
  expect not reply.contains("engaged")
}

test "a worn clutch fills late, and flares the shift that applies it" {
  var session = built(three_speed, "wear band medium; motor 2500; load 400")
  expect is_clean(session.answer("shift forward low"))

  reply = session.answer("shift forward band")
  expect field(reply, "fill clutch=band", "delay_ms") == 200
  expect reply.contains("flare")
}

test "a worn clutch slips under a load that a sound one holds" {
  var session = built(three_speed, "motor 2500; load 300")
  expect is_clean(session.answer("shift forward band"))
  given(edit session, "wear forward heavy")
  expect session.answer("run 2000").contains("slip")
}

test "an inspection shows the latest wear" {
  var session = built(three_speed, "wear low heavy; wear band light")
  expect session.answer("inspect") == "ok wear=light clutch=band\n"
  given(edit session, "wear none")
  expect session.answer("inspect") == "ok wear=none\n"
  expect session.answer("wear secret") == "ok\n"
  expect session.answer("inspect").contains(" clutch=")
}

test "a secret wear can be any grade of any clutch" {
  var session = built(three_speed), found = Set<Text>()
  for _ in 0..400 {
    given(edit session, "wear secret")
    found.add(session.answer("inspect"))
  }

  expect found.size == 4 * 3 and not found.has("ok wear=none\n")
}

test "a gearbox with no clutches runs, but can't wear" {
  var session = built("gearset single sun case 30 ring input 70 carrier output")
  expect session.answer("shift").contains("ok ratio=10/7 ")
  expect session.answer("wear secret") == "error the gearbox has no clutches\n"
}

test "a flare blames both clutches of its shift, until another shift tells them apart" {
  var session = built(three_speed, "wear direct light; motor 2500; load 400; shift forward band")
  expect session.answer("diagnose").ends_with("ok verdict=undecided\n")

  expect session.answer("shift forward direct").contains("flare")
  expect session.answer("diagnose") == """
    suspect clutch=direct wear=light,medium
    suspect clutch=band wear=light
    ok verdict=worn

    """

  given(edit session, "shift forward low")
  expect is_clean(session.answer("shift forward band"))
  expect session.answer("diagnose") == "suspect clutch=direct wear=light,medium\nok verdict=worn\n"
}

test "a flare that the caller causes isn't blamed on wear" {
  var session = built(three_speed, "motor 2500; load 200; shift forward low")
  expect session.answer("shift forward band=150").contains("flare")
  expect session.answer("diagnose").ends_with("ok verdict=undecided\n")
}

test "a gearbox is called sound once it holds a load that any wear would have let slip" {
  var session = built("{gear_set}; clutch band holds a 150")
  given(edit session, "motor 3000; shift band; load 100; run 3000")
  expect session.answer("diagnose").ends_with("ok verdict=undecided\n")
  given(edit session, "load 450")
  expect not session.answer("run 5000").contains("slip")
  expect session.answer("diagnose") == "ok verdict=sound\n"
}

test "new wear starts the diagnosis again" {
  var session = built(three_speed)
  untested = session.answer("diagnose")
  given(edit session, "wear band heavy; motor 2500; load 200; shift forward band")
  expect session.answer("diagnose").ends_with("ok verdict=worn\n")
  given(edit session, "wear none")
  expect session.answer("diagnose") == untested
}

// Runs four steps of 100 ms, and returns those that flared, counting from 1.
fn Session.flaring_steps(edit self) -> List<Int> {
  var steps = List<Int>()
  for step in 1..=4 {
    if @answer("run 100").contains("flare") { steps.push(step) }
  }

  steps
}

const second_gear = "motor 2500; load 400; shift forward band"

test "a flare that's watched in steps blames only the wear that would flare in those steps" {
  var session = built(three_speed, "wear direct medium; {second_gear}; pressure band=0 direct=800")
  expect session.flaring_steps() == [2, 3]
  expect session.answer("diagnose") == "suspect clutch=direct wear=medium\nok verdict=worn\n"
}

test "the same flare in one run tells less" {
  var session = built(three_speed)
  given(edit session, "wear direct medium; {second_gear}; pressure band=0 direct=800; run 400")
  expect session.answer("diagnose") == """
    suspect clutch=direct wear=light,medium,heavy
    suspect clutch=band wear=light
    ok verdict=worn

    """
}

test "a clean shift that's watched in steps clears both of its clutches" {
  var session = built(three_speed, "{second_gear}; pressure band=0 direct=800")
  expect session.flaring_steps() == []
  expect session.answer("diagnose") == """
    suspect clutch=forward wear=light
    suspect clutch=low wear=light,medium,heavy
    ok verdict=undecided

    """
}

test "a wear is judged from the speeds that it would have left after the previous shift" {
  var session = built(three_speed, "wear low medium; motor 2500; load 400")
  expect session.answer("shift forward low").contains("slip")
  expect session.answer("shift forward band").contains("flare")
  expect session.answer("diagnose") == "suspect clutch=low wear=medium\nok verdict=worn\n"
}

test "steps find the eight-speed's worn clutch" {
  var session = built(eight_speed)
  given(edit session, "wear E heavy; motor 2500; load 400; shift A B C; pressure C=0 E=800")
  expect session.flaring_steps() == [3, 4]
  expect session.answer("diagnose") == "suspect clutch=E wear=heavy\nok verdict=worn\n"
}

test "the diagnosis starts from the stand as `wear` finds it, and ignores a refused command" {
  var session = built(three_speed, "{second_gear}; wear direct medium; pressure band=0 direct=800")
  expect session.answer("pressure low=800").starts_with("refused locked")
  expect session.flaring_steps() == [2, 3]
  expect session.answer("diagnose") == "suspect clutch=direct wear=medium\nok verdict=worn\n"
}

test "a flare from low pressure that's watched in steps clears the clutch that would flare more" {
  var session = built(three_speed)
  given(edit session, "motor 2500; load 200; shift forward low; pressure low=0 band=150")
  expect session.flaring_steps() == [3]
  expect session.answer("diagnose") == """
    suspect clutch=forward wear=light,medium
    suspect clutch=direct wear=light,medium,heavy
    suspect clutch=low wear=light
    ok verdict=undecided

    """
}

test "a wear stays a suspect though its gearbox would have had my pressures refused" {
  (real_wear, other_grade, commands, request, refusal) = each(
    (
      "band heavy",
      "light",
      "motor 3000; load 150; pressure forward=800 band=80; run 1500",
      "pressure band=90",
      band_refusal,
    ),
    (
      "forward heavy",
      "medium",
      "motor 2500; load 400; shift forward low",
      "pressure forward=0 direct=800",
      reverse_refusal,
    ),
  )
  var other = built(three_speed, "wear low {other_grade}; {commands}")
  expect other.answer(request) == refusal

  var session = built(three_speed, "wear {real_wear}; {commands}; {request}; run 10")
  expect session.answer("diagnose").contains("suspect clutch=low wear={other_grade}")
}

test "any line gets exactly one final line" (words: List<Text>, verb: u8) {
  var session = built(three_speed)
  usages = command.usages()
  (name, _) = usages[verb % usages.size].cut(' ')
  lines = session.answer("{name} {words.join(" ")}").lines().map(line => Text(line))
  is_final = lines.map(
    line => line.starts_with("ok") or line.starts_with("refused ") or line.starts_with("error ")
  )
  expect is_final.find(true) == lines.size - 1
}

const running_refusal =
  "refused running: a test needs the motor at 0, the output stopped and every clutch drained\n"

test "a test needs a built gearbox, and both of its numbers or neither" {
  var session = described(three_speed)
  expect session.answer("test") == "error describe a gearbox and build it first\n"
  given(edit session, "build")
  expect session.answer(each("test 2000", "test 2000 150 1")) == "error usage: test [RPM NM]\n"
  expect session.answer(each("test 10001 150", "test 2000 -1")).starts_with("error ")
  expect session.answer("help").contains("usage test [RPM NM]\n")
}

test "a test is refused while a clutch drains or the motor is on" {
  var session = built(three_speed, "pressure forward=800; run 500; pressure forward=0; run 100")
  expect status_of(edit session).plates_kpa(["forward"]) == [190]
  before = session.answer("status")
  expect session.answer("test") == running_refusal
  expect session.answer("status") == before
  given(edit session, "run 1000; motor 1")
  expect session.answer("test") == running_refusal
  given(edit session, "motor 0; test")
}

test "a test is refused while a clutch is set to any pressure" {
  var session = built(three_speed, "pressure low=1")
  expect session.answer("test") == running_refusal
}

test "a test is refused exactly until the output is shown as stopped, in either direction" {
  var session = built(three_speed)
  given(edit session, "motor 100; shift {each("forward low", "direct low")}; shift; motor 0")
  expect status_of(edit session).output_rpm != 0
  while status_of(edit session).output_rpm != 0 {
    expect session.answer("test 0 0") == running_refusal
    given(edit session, "run 1")
  }

  given(edit session, "test 0 0")
}

test "a canceled test changes nothing" {
  var session = built(three_speed)
  before = session.answer("status") + session.answer("diagnose")
  expect tasks.limit_waits(0s, () => session.answer("test")) == "error the run was canceled\n"
  expect session.answer("status") + session.answer("diagnose") == before
}

test "a test with no speed learns nothing" {
  var session = built(three_speed)
  expect session.answer("test 0 150") == """
    suspect clutch=forward wear=light,medium,heavy
    suspect clutch=direct wear=light,medium,heavy
    suspect clutch=band wear=light,medium,heavy
    suspect clutch=low wear=light,medium,heavy
    ok verdict=undecided

    """
}

test "a test names the clutches that no gear uses, in the order described" {
  var session = built("clutch park holds output 500\n{three_speed}clutch brake holds input 500\n")
  reply = session.answer("test 0 0")
  expect reply == "unused clutch=park\nunused clutch=brake\n" + session.answer("diagnose")
}

test "a flare that cold oil causes isn't blamed on wear" {
  var session = built(three_speed, "{second_gear}; oil 0")
  expect session.answer("shift forward direct").contains("flare")
  expect session.answer("diagnose").ends_with("ok verdict=undecided\n")
}

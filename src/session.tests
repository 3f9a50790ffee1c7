import tasks
import ./helpers { gear_set, three_speed }
import ./scenes { built, described, first_reply, given }
import ./status { status_of }

test "comments and blank lines get no reply" {
  expect first_reply(each("", " \t", "# a gearbox")) == ""
  expect first_reply("{gear_set}  # the front set") == "ok\n"
}

test "a gearbox is described, then built, then operated" {
  var session = described(three_speed)
  expect session.answer("pressure low=800") == "error describe a gearbox and build it first\n"
  given(edit session, "build")
  expect session.answer(each("build", gear_set, "clutch x holds sun 100"))
    == "error the gearbox is already built\n"
  expect session.answer("ratio direct low") == "ok ratio=-24/11\n"
}

test "a shift applies the clutches that it names, and releases the rest" {
  var session = built(three_speed, "motor 2000; load 100; shift forward low")
  expect session.answer("shift forward band=600").contains("\nok ratio=35/24 ")
  expect status_of(edit session).plates_kpa(["forward", "band", "low"]) == [800, 600, 0]
  expect session.answer("shift").contains("ok ratio=neutral ")
}

test "a refused shift takes no time" {
  var session = built(three_speed, "motor 2000; load 100; shift forward low")
  before = session.answer("status") + session.answer("trace")
  expect session.answer(each("shift direct low", "shift forward band low")).starts_with("refused")
  expect session.answer("status") + session.answer("trace") == before
}

test "a canceled shift changes nothing" {
  var session = built(three_speed)
  before = session.answer("status")
  reply = tasks.limit_waits(0s, () => session.answer("shift forward low"))
  expect reply == "error the run was canceled\n"
  expect session.answer("status") == before
}

test "any line gets exactly one final line" (words: List<Text>, verb: u8) {
  var session = built(three_speed)
  usages = command.usages()
  (name, _) = usages[verb % usages.size].cut(' ')
  lines = session.answer("{name} {words.join(" ")}").lines().map(line => Text(line))
  is_final = lines.map(
    line => line.starts_with("ok") or line.starts_with("refused ") or line.starts_with("error ")
  )
  expect is_final.find(true) == lines.size - 1
}

const running_refusal =
  "refused running: a test needs the motor at 0, the output stopped and every clutch drained\n"

test "a test needs a built gearbox, and both of its numbers or neither" {
  var session = described(three_speed)
  expect session.answer("test") == "error describe a gearbox and build it first\n"
  given(edit session, "build")
  expect session.answer(each("test 2000", "test 2000 150 1")) == "error usage: test [RPM NM]\n"
  expect session.answer(each("test 10001 150", "test 2000 -1")).starts_with("error ")
  expect session.answer("help").contains("usage test [RPM NM]\n")
}

test "a test is refused while a clutch drains or the motor is on" {
  var session = built(three_speed, "pressure forward=800; run 500; pressure forward=0; run 100")
  expect status_of(edit session).plates_kpa(["forward"]) == [190]
  before = session.answer("status")
  expect session.answer("test") == running_refusal
  expect session.answer("status") == before
  given(edit session, "run 1000; motor 1")
  expect session.answer("test") == running_refusal
  given(edit session, "motor 0; test")
}

test "a test is refused while a clutch is set to any pressure" {
  var session = built(three_speed, "pressure low=1")
  expect session.answer("test") == running_refusal
}

test "a test is refused exactly until the output is shown as stopped, in either direction" {
  var session = built(three_speed)
  given(edit session, "motor 100; shift {each("forward low", "direct low")}; shift; motor 0")
  expect status_of(edit session).output_rpm != 0
  while status_of(edit session).output_rpm != 0 {
    expect session.answer("test 0 0") == running_refusal
    given(edit session, "run 1")
  }

  given(edit session, "test 0 0")
}

test "a canceled test changes nothing" {
  var session = built(three_speed)
  before = session.answer("status") + session.answer("diagnose")
  expect tasks.limit_waits(0s, () => session.answer("test")) == "error the run was canceled\n"
  expect session.answer("status") + session.answer("diagnose") == before
}

test "a test with no speed learns nothing" {
  var session = built(three_speed)
  expect session.answer("test 0 150") == """
    suspect clutch=forward wear=light,medium,heavy
    suspect clutch=direct wear=light,medium,heavy
    suspect clutch=band wear=light,medium,heavy
    suspect clutch=low wear=light,medium,heavy
    ok verdict=undecided

    """
}

test "a test names the clutches that no gear uses, in the order described" {
  var session = built("clutch park holds output 500\n{three_speed}clutch brake holds input 500\n")
  reply = session.answer("test 0 0")
  expect reply == "unused clutch=park\nunused clutch=brake\n" + session.answer("diagnose")
}

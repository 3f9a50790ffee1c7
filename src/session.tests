// How a line is answered. The tests of each subject are with that subject.
import tasks
import ./helpers { gear_set, three_speed }
import ./scenes { built, described, first_reply, given }
import ./status { status_of }

test "comments and blank lines get no reply" {
  expect first_reply(each("", " \t", "# a gearbox")) == ""
  expect first_reply("{gear_set}  # the front set") == "ok\n"
}

test "a gearbox is described, then built, then operated" {
  var session = described(three_speed)
  expect session.answer("pressure low=800") == "error describe a gearbox and build it first\n"
  given(edit session, "build")
  expect session.answer(each("build", gear_set, "clutch x holds sun 100"))
    == "error the gearbox is already built\n"
  expect session.answer("ratio direct low") == "ok ratio=-24/11\n"
}

test "a command's form is checked first, then that there's a stand, and then its clutches" {
  var session = described(three_speed)
  expect session.answer("shift nope") == "error describe a gearbox and build it first\n"
  expect session.answer("motor 10001") == "error a speed must be a whole number from 0 to 10000\n"
  given(edit session, "build")
  expect session.answer("shift nope") == "error there is no clutch named nope\n"
  expect session.answer("pressure forward") == "error usage: pressure CLUTCH=KPA ...\n"
}

test "`ratio` can name a clutch twice, but `shift` can't" {
  var session = built(three_speed)
  expect session.answer("ratio forward forward low") == "ok ratio=59/24\n"
  expect session.answer("shift forward forward") == "error clutch forward is named twice\n"
}

test "a shift applies the clutches that it names, and releases the rest" {
  var session = built(three_speed, "motor 2000; load 100; shift forward low")
  expect session.answer("shift forward band=600").contains("\nok ratio=35/24 ")
  expect status_of(edit session).plates_kpa(["forward", "band", "low"]) == [800, 600, 0]
  expect session.answer("shift").contains("ok ratio=neutral ")
}

test "a refused shift takes no time" {
  var session = built(three_speed, "motor 2000; load 100; shift forward low")
  before = session.answer("status") + session.answer("trace")
  expect session.answer(each("shift direct low", "shift forward band low")).starts_with("refused")
  expect session.answer("status") + session.answer("trace") == before
}

test "a canceled shift changes nothing" {
  var session = built(three_speed)
  before = session.answer("status")
  reply = tasks.limit_waits(0s, () => session.answer("shift forward low"))
  expect reply == "error the run was canceled\n"
  expect session.answer("status") == before
}

test "any line gets exactly one final line" (words: List<Text>, verb: u8) {
  var session = built(three_speed)
  usages = command.usages()
  (name, _) = usages[verb % usages.size].cut(' ')
  lines = session.answer("{name} {words.join(" ")}").lines().map(line => Text(line))
  is_final = lines.map(
    line => line.starts_with("ok") or line.starts_with("refused ") or line.starts_with("error ")
  )
  expect is_final.find(true) == lines.size - 1
}

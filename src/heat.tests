// The heat that clutches make, and how a run reports it.
import math
import random
import ./helpers { eight_speed, field, lines_of, pick, three_speed }
import ./scenes { built, clutch_names, given }
import ./session { Session }
import ./status { status_of }
import ./trial { Trial }

test "a clutch that holds makes no heat" {
  var session = built(three_speed, "motor 2000; load 200; pressure forward=800 low=800")
  expect field(session.answer("run 2000"), "heat", "joules") is some(joules) and joules > 1000
  expect not session.answer("run 2000").contains("heat")
}

// The load stalls the output, and the band passes 20 N·m at this pressure.
test "a slipping clutch's heat is its torque times the angle that it slips through" {
  var session = built(three_speed, "motor 1000; load 500; shift forward band=40")
  expect session.answer("status").starts_with("stand motor_rpm=1000 load_nm=500 oil_c=80\n")

  radians = F64(status_of(edit session).rpm("sun").abs()) * math.tau / 60.0
  expect field(session.answer("run 1000"), "heat clutch=band", "joules") is some(joules)
    and (F64(joules) - 20.0 * radians).abs() < 2.0
}

test "a run reports a clutch's peak temperature, though it has cooled since" {
  var session = built(three_speed, "motor 2000; load 200; pressure forward=800 band=800")
  peak_c = field(session.answer("run 30000"), "heat clutch=forward", "peak_c") else panic("no heat")
  expect peak_c > status_of(edit session).clutch("forward").temperature_c + 5
}

// `forward` has to turn the output round, which just overheats it.
fn leaving_reverse() -> Session {
  built(three_speed, "motor 2500; shift direct low; run 20000; pressure direct=0 forward=800")
}

test "a run reports a clutch that it overheated, though it has cooled since" {
  var session = leaving_reverse()
  reply = session.answer("run 60000")
  expect reply.count("overheated") == 1
  expect reply.contains(
    "heat clutch=forward joules=34631 peak_c=203\noverheated clutch=forward cooled=true\n"
  )
  expect status_of(edit session).overheated() == []
}

test "a run doesn't report a clutch that was already overheated, and only cools" {
  var session = leaving_reverse()
  reply = session.answer("run 1000")
  expect reply.count("overheated") == 1 and reply.contains("overheated clutch=forward\n")
  expect not session.answer("run 60000").contains("overheated")
}

// Returns the `overheated` lines that a run should have, by looking at `status` every second. No
// clutch can overheat and cool again in so short a time.
fn expected_overheating(take session: Session, seconds: Int) -> List<Text> {
  var hot = status_of(edit session).overheated(), newly_hot = Set<Text>()
  for _ in 0..seconds {
    given(edit session, "run 1000")
    earlier = replace(edit hot, status_of(edit session).overheated())
    newly_hot.extend(hot.filter(name => not earlier.has(name)))
  }

  var lines = List<Text>()
  for name in clutch_names(session) {
    if hot.has(name) {
      lines.push("overheated clutch={name}")
    } else if newly_hot.has(name) {
      lines.push("overheated clutch={name} cooled=true")
    }
  }

  lines
}

test "a run of any length reports just the clutches that it overheated, or left overheated" {
  set_time_limit(120s)
  var trial = Trial(each(three_speed, eight_speed)) else panic("the examples can be built")
  var rng = random.new(1), reported = List<Text>()
  for _ in 0..25 {
    given(edit trial.session, "motor {pick(edit rng, [2000, 4000, 6000])}")
    given(edit trial.session, "oil {pick(edit rng, [0, 0, 80, 150])}")
    _ = trial.try_pressures(edit rng, "pressure", trial.choose_clutches(edit rng))
    seconds = pick(edit rng, [1, 10, 60, 60])
    expected = expected_overheating(trial.session, seconds)
    reply = trial.session.answer("run {1000 * seconds}")
    expect lines_of(reply, "overheated") == expected
    reported += expected
  }

  expect 0 < reported.count(line => line.ends_with("cooled=true")) < reported.size
}

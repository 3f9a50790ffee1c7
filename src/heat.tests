// The heat that clutches make, and how a run reports it.
import random
import ./helpers { eight_speed, lines_of, pick, three_speed }
import ./scenes { clutch_names, given }
import ./session { Session }
import ./status { status_of }
import ./trial { Trial }

// Returns the `overheated` lines that a run should have, by looking at `status` every second. No
// clutch can overheat and cool again in so short a time.
fn expected_overheating(take session: Session, seconds: Int) -> List<Text> {
  var hot = status_of(edit session).overheated(), newly_hot = Set<Text>()
  for _ in 0..seconds {
    given(edit session, "run 1000")
    earlier = replace(edit hot, status_of(edit session).overheated())
    newly_hot.extend(hot.filter(name => not earlier.has(name)))
  }

  var lines = List<Text>()
  for name in clutch_names(session) {
    if hot.has(name) {
      lines.push("overheated clutch={name}")
    } else if newly_hot.has(name) {
      lines.push("overheated clutch={name} cooled=true")
    }
  }

  lines
}

test "a run of any length reports just the clutches that it overheated, or left overheated" {
  set_time_limit(120s)
  var trial = Trial(each(three_speed, eight_speed)) else panic("the examples can be built")
  var rng = random.new(1), reported = List<Text>()
  for _ in 0..25 {
    given(edit trial.session, "motor {pick(edit rng, [2000, 4000, 6000])}")
    given(edit trial.session, "oil {pick(edit rng, [0, 0, 80, 150])}")
    _ = trial.try_pressures(edit rng, "pressure", trial.choose_clutches(edit rng))
    seconds = pick(edit rng, [1, 10, 60, 60])
    expected = expected_overheating(trial.session, seconds)
    reply = trial.session.answer("run {1000 * seconds}")
    expect lines_of(reply, "overheated") == expected
    reported += expected
  }

  expect 0 < reported.count(line => line.ends_with("cooled=true")) < reported.size
}

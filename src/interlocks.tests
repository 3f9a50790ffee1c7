// Examples of what's refused and what's allowed. stand.tests compares the interlocks with a model.
import ./helpers { field, three_speed }
import ./scenes { built, given, in_top_gear }
import ./session { Session }
import ./status { status_of }

test "pressures that would lock the gearbox are refused, all together" {
  var session = built(three_speed)
  expect session.answer("pressure forward=800 band=700") == "ok ratio=35/24\n"
  before = session.answer("status")
  expect session.answer("pressure forward=900 direct={each(1, 800)}")
    == "refused locked: those clutches would lock the gearbox\n"
  expect session.answer("pressure band=0 band=5") == "error clutch band is named twice\n"
  expect session.answer("status") == before
  expect session.answer("pressure direct=800 band=0") == "ok ratio=1/1\n"
}

pub const reverse_refusal = "refused reverse: the output is still turning forward\n"

test "reverse is refused until the output has stopped" {
  var session = built(three_speed, "motor 1500; load 50; pressure forward=800 low=800; run 2000")
  expect session.answer("pressure forward=0 direct=800") == reverse_refusal

  // Coasting through neutral doesn't get around it.
  given(edit session, "pressure forward=0")
  while status_of(edit session).output_rpm > 0 {
    expect session.answer("pressure direct=1") == reverse_refusal
    given(edit session, "run 5")
  }

  expect session.answer("pressure direct=800") == "ok ratio=-24/11\n"
  given(edit session, "run 2000")
  expect status_of(edit session).output_rpm < -500
}

test "while the output turns backward, reverse and forward are both allowed" {
  var session = built(three_speed, "motor 1500; pressure direct=800 low=800; run 2000")
  given(edit session, "pressure direct=1000; pressure direct=0 forward=800")
}

test "a forward gear that's draining can carry the output forward before reverse bites" {
  var session = built(three_speed, "shift forward low; motor 2500; shift direct low")
  speeds = session.answer("trace").lines().filter_map(line => field(line, "sample", "output_rpm"))
  expect speeds.max() is some(rpm) and 190 < rpm < 210
  expect status_of(edit session).output_rpm < 0
}

const draining_lock_refusal =
  "refused locked: a clutch is still draining, and the overlap would lock the gearbox\n"

const draining_reverse_refusal =
  "refused reverse: a clutch has to drain first, as the output is still turning forward, and the "
    + "overlap is reverse while that clutch is still draining\n"

test "a draining clutch can't be reapplied against the one that took over, until it has drained" {
  var session = in_top_gear()
  given(edit session, "pressure direct=0 band=2000; run 100")
  expect status_of(edit session).plates_kpa(["direct", "band"]) == [190, 908]

  before = session.answer("status")
  expect session.answer(each("pressure direct=2000 band=0", "shift forward direct"))
    == draining_lock_refusal
  expect session.answer("status") == before

  given(edit session, "run 300")
  expect status_of(edit session).plates_kpa(["direct"]) == [0]
  expect session.answer("pressure direct=2000 band=0") == "ok ratio=1/1\n"
}

// `low` is only accepted because `forward` hasn't quite drained, which makes the overlap locked.
test "a draining clutch can't be reapplied into reverse while the output turns forward" {
  var session = in_top_gear()
  given(edit session, "pressure forward=0; run 300; pressure direct=0 low=2000; run 100")
  expect status_of(edit session).output_rpm == 1792
  expect status_of(edit session).plates_kpa(["direct", "low"]) == [190, 908]
  expect session.answer("pressure direct=2000 low=0") == draining_reverse_refusal
  expect session.answer("pressure low=0") == "ok ratio=neutral\n"
}

test "a clutch can't be applied while another's plates would make it reverse a forward output" {
  var session = built(three_speed, "motor 2500; shift forward direct; run 20000; shift direct=2000")
  before = session.answer("status")
  expect session.answer("shift low=2000") == draining_reverse_refusal
  expect session.answer("status") == before

  given(edit session, "pressure direct=0; run 10")
  expect session.answer("pressure low=800") == draining_reverse_refusal

  given(edit session, "run 2000; shift low=2000")
  expect status_of(edit session).output_rpm > 0
}

test "an overlap that's locked doesn't stop a shift between forward gears" {
  var session = built(three_speed, "motor 2500; shift forward direct; run 20000")
  expect session.answer("shift forward low")
    .ends_with("\nok ratio=59/24 input_rpm=2495 output_rpm=1015\n")
}

const leave_top_gear = "motor 2500; shift forward direct; run 20000; pressure forward=0 direct=2000"

test "an overlap that's locked is accepted, even if it can drain into reverse" {
  var session = built(three_speed, "{leave_top_gear}; run 300")
  expect status_of(edit session).clutch("forward").kpa == 11
  expect session.answer("shift low=2000")
    .ends_with("\nok ratio=neutral input_rpm=2496 output_rpm=2145\n")
}

test "the same shift is refused once the clutch that locked the overlap has drained" {
  var session = built(three_speed, "{leave_top_gear}; run 400")
  expect status_of(edit session).clutch("forward").kpa == 0
  expect session.answer("shift low=2000") == draining_reverse_refusal
}

test "an overlap that's reverse is allowed while the output is stopped" {
  var session = built(three_speed, "motor 2500; load 100; shift direct=2000")
  expect status_of(edit session).output_rpm == 0
  given(edit session, "shift low=2000")
}

test "a draining clutch can be reapplied before its rival has filled" {
  var session = in_top_gear()
  given(edit session, "pressure direct=0 band=2000; run 20")
  expect status_of(edit session).plates_kpa(["band"]) == [0]
  expect session.answer("pressure direct=800 band=0") == "ok ratio=1/1\n"
}

test "a draining clutch can be reapplied if nothing fights it" {
  var session = in_top_gear()
  given(edit session, "pressure direct=0; run 50")
  expect session.answer("pressure direct=800") == "ok ratio=1/1\n"
}

test "switching direct and the band every 5 ms is refused, and overheats neither" {
  var session = in_top_gear(), replies = Set<Text>()
  for _ in 0..40 {
    for line in ["pressure direct=2000 band=0", "pressure direct=0 band=2000"] {
      replies.add(session.answer(line))
      given(edit session, "run 5")
    }
  }

  expect replies.has(draining_lock_refusal)
  expect status_of(edit session).plates_kpa(["direct", "band"]) == [50, 1944]
  expect status_of(edit session).overheated() == []
}

// At 1 kPa, the band's plates are slow to be shown with any pressure. It has all but filled by the
// time that it's turned down, so `low` is still draining when they are.
test "plates count for the interlocks exactly when they're shown with 1 kPa or more" {
  var session = built(three_speed), shown = Set<Int>()
  given(
    edit session,
    "pressure low=2000; run 500; pressure low=0 band=2000; run 63; pressure band=1",
  )
  for _ in 0..100 {
    given(edit session, "run 1")
    kpa = status_of(edit session).clutch("band").kpa
    shown.add(kpa)

    var trial = copy session
    expect trial.answer("pressure band=0 low=800")
      == if kpa >= 1 { draining_lock_refusal } else { "ok ratio=neutral\n" }
  }

  expect shown == Set.of([0, 1])
}

test "a lock with a draining clutch comes before reverse" {
  var session = in_top_gear()
  given(edit session, "pressure direct=0; run 50")
  expect session.answer("pressure forward=0 direct=800 low=800") == draining_lock_refusal
}

// The band has too little pressure for the load, so it slips until it's too hot.
fn with_overheated_band() -> Session {
  var session = built(three_speed, "motor 3000; load 150; pressure forward=800 band=80")
  expect session.answer("run 3000").contains("overheated clutch=band\n")
  session
}

pub const band_refusal = "refused overheated: clutch band has to cool to 120 C\n"

test "an overheated clutch is refused until it has cooled" {
  var session = with_overheated_band()
  given(edit session, "pressure band=0")
  while status_of(edit session).clutch("band").temperature_c > 120 {
    expect session.answer("pressure band=800") == band_refusal
    given(edit session, "run 1000")
  }

  given(edit session, "run 1000; pressure band=800")
}

test "a lock with a draining clutch comes before overheated" {
  var session = with_overheated_band()
  given(edit session, "pressure band=0 low=2000; run 100")
  expect session.answer("pressure band=800 low=0") == draining_lock_refusal
}

test "reverse with a draining clutch comes before overheated" {
  var session = built(three_speed, "motor 4000; load 50; pressure forward=800 direct=30; run 10000")
  given(edit session, "pressure forward=0; load 0; run 300; pressure direct=0 low=2000; run 80")
  expect session.answer("pressure direct=800 low=0") == draining_reverse_refusal
  given(edit session, "pressure low=0; run 500")
  expect session.answer("pressure direct=800 low=0").starts_with("refused overheated")
}

test "an overheated clutch can be let off, and the others used, but it can't be kept for a shift" {
  var session = with_overheated_band()
  expect session.answer(each("pressure band=800", "pressure forward=900")) == band_refusal
  given(edit session, "pressure band=40; pressure forward=0")
  expect session.answer("pressure band=0 forward=800 low=800") == draining_lock_refusal
  given(edit session, "run 500; pressure band=0 forward=800 low=800")
}

test "neither `wear` nor a run that's too short to cool it frees an overheated clutch" {
  var session = with_overheated_band()
  given(edit session, "motor 0; pressure band=0")
  while status_of(edit session).clutch("band").temperature_c > 160 {
    given(edit session, "run 1000")
  }

  given(edit session, each("wear none", "wear band light", "wear secret", "run 15000", "shift low"))
  expect session.answer(each("pressure band=1 low=0", "shift band")) == band_refusal
}

test "hot oil keeps an overheated clutch refused, until the oil is turned down" {
  var session = with_overheated_band()
  given(edit session, "motor 0; pressure band=0; oil {each(120, 150)}")
  for _ in 0..5 { given(edit session, "run 60000") }
  expect session.answer("pressure band=800") == band_refusal
  given(edit session, "oil 80")
  expect session.answer("pressure band=800") == band_refusal
  given(edit session, "run 20000; pressure band=800")
}

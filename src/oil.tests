// What the oil's temperature changes, and what it leaves alone.
import ./helpers { field, three_speed }
import ./scenes { built, described, given, in_top_gear }
import ./status { status_of }

test "`oil` needs a built gearbox, and one whole number from 0 to 150" {
  var session = described(three_speed)
  expect session.answer("oil 20") == "error describe a gearbox and build it first\n"
  given(edit session, "build")
  expect session.answer(each("oil", "oil -1", "oil 151", "oil 20.5", "oil 20 30"))
    .starts_with("error ")
  expect session.answer("status").starts_with("stand motor_rpm=0 load_nm=0 oil_c=80\n")
  expect session.answer("help").contains("\nusage oil C\n")
}

test "setting the oil changes nothing else until time passes, even in the middle of a shift" {
  var session = in_top_gear()
  given(edit session, "pressure direct=0 band=800; run 50")
  before = ["status", "trace", "diagnose"].map(query => session.answer(query))
  oil_c = each(0, 20, 150)
  expect session.answer("oil {oil_c}") == "ok\n"
  expect ["status", "trace", "diagnose"].map(query => session.answer(query))
    == before.map(reply => reply.replace("oil_c=80", "oil_c={oil_c}"))
}

test "clutches cool toward cold oil" {
  var session = built(three_speed, "oil 20")
  expect status_of(edit session).oil_c == 20
  for temperature_c in [80, 42, 28] {
    expect status_of(edit session).clutches.map(clutch => clutch.temperature_c)
      == [temperature_c; 4]
    given(edit session, "run 30000")
  }
}

test "clutches warm toward hot oil, and `wear` leaves the oil alone" {
  var session = built(three_speed, "oil 110; run 30000")
  expect status_of(edit session).clutches.map(clutch => clutch.temperature_c) == [99; 4]
  given(edit session, each("wear band light", "wear secret", "wear none"))
  expect status_of(edit session).oil_c == 110
}

test "a slipping clutch warms neither the oil nor the other clutches" {
  var session = built(three_speed, "oil 20; motor 3000; load 150; pressure forward=800 band=80")
  expect session.answer("run 30000").contains("overheated clutch=band\n")
  expect status_of(edit session).oil_c == 20
  expect status_of(edit session).clutch("low").temperature_c == 42
}

test "cold oil fills a clutch slowly, and hot oil quickly" {
  (oil_c, delay_ms) = each((20, 200), (0, 300), (50, 134), (80, 100), (110, 80))
  var session = built(three_speed, "oil {oil_c}; pressure forward=800")
  expect field(session.answer("run 1000"), "fill clutch=forward", "delay_ms") == delay_ms
}

test "the oil multiplies the effects of pressure and wear, and only the whole delay is rounded" {
  (oil_c, delay_ms) = each((20, 800), (50, 534))
  var session = built(three_speed, "wear band medium; oil {oil_c}; pressure band=200")
  expect field(session.answer("run 1000"), "fill clutch=band", "delay_ms") == delay_ms
}

test "if the oil changes partway through a fill, the rest of the stroke goes at the new rate" {
  var session = built(three_speed, "pressure forward=800; run 50; oil 20")
  expect field(session.answer("run 500"), "fill clutch=forward", "delay_ms") == 150
}

test "a clutch drains as fast in cold oil" {
  var session = built(three_speed)
  given(
    edit session,
    "oil {each(20, 80)}; pressure forward=800; run 2000; pressure forward=0; run 100",
  )
  expect status_of(edit session).plates_kpa(["forward"]) == [190]
}

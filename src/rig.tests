// Fill delays, speeds and traces, as a caller sees them.
import ./helpers { eight_speed, field, lines_of, three_speed }
import ./scenes { built, given, stand_of }
import ./status { status_of }

test "a quarter of the pressure takes twice as long to fill a clutch" {
  var session = built(three_speed, "pressure forward=800 low=200")
  reply = session.answer("run 500")
  expect field(reply, "fill clutch=forward", "delay_ms") == 100
  expect field(reply, "fill clutch=low", "delay_ms") == 200
}

test "a fill that takes a whole number of milliseconds isn't rounded up to the next" {
  (wear_words, setting, delay_ms) = each(
    ("band heavy", "band", 300),
    ("band light", "band=200", 300),
    ("band medium", "band=200", 400),
    ("none", "band=2000", 64),
  )
  var session = built(three_speed, "wear {wear_words}")
  expect field(session.answer("shift {setting}"), "fill clutch=band", "delay_ms") == delay_ms
}

test "the plates feel no pressure until the clutch has filled" {
  var session = built(three_speed, "pressure low=800; run 99")
  expect status_of(edit session).clutch("low").kpa == 0
  expect field(session.answer("run 1000"), "fill clutch=low", "delay_ms") == 100
  expect status_of(edit session).clutch("low").kpa == 800
}

test "a clutch has to fill again only once it has drained" {
  var session = built(three_speed)
  given(edit session, "pressure low=800; run 1000; pressure low=0; run 100; pressure low=800")
  expect field(session.answer("run 1000"), "fill", "delay_ms") is none
  given(edit session, "pressure low=0; run 1000; pressure low=800")
  expect field(session.answer("run 1000"), "fill", "delay_ms") == 100
}

test "each of the eight-speed's gears turns its shafts at its ratio" {
  var session = built(eight_speed)
  gear = stand_of(session).box.chart()[each(0..9)]
  for id in gear.clutches {
    given(edit session, "pressure {stand_of(session).box.clutches[id].name}=800")
  }

  given(edit session, "motor 2000; load 100; run 20000")

  shown = status_of(edit session)
  (input_rpm, output_rpm) = (shown.rpm("input"), shown.rpm("output"))
  expect 1000 < input_rpm < 2000
  expect (F64(output_rpm) - F64(input_rpm) / gear.ratio.to_float()).abs() < 1.5
}

// These are four reductions of 5 to 1. The last band takes four fifths of the load, or 4000 N·m.
test "clutches that are strong enough for a sudden load don't flare or make heat" {
  var session = built("""
    gearset single sun input 20 ring ring1 80 carrier a
    gearset single sun a 20 ring ring2 80 carrier b
    gearset single sun b 20 ring ring3 80 carrier c
    gearset single sun c 20 ring ring4 80 carrier output
    clutch A holds ring1 10000
    clutch B holds ring2 10000
    clutch C holds ring3 10000
    clutch D holds ring4 10000

    """)
  given(edit session, "shift A B C D; motor 2500; load 5000")
  expect session.answer("run 500") == "ok ratio=625/1 input_rpm=2464 output_rpm=4\n"
}

test "the eight-speed's direct gear turns as one piece while it speeds up" {
  var session = built(eight_speed, "shift C=2000 D=2000 E=2000; motor 4000; load 400")
  expect session.answer("run 500") == "ok ratio=1/1 input_rpm=586 output_rpm=586\n"
}

test "a gear that's at rest engages when its last clutch has filled" {
  var session = built(three_speed)
  expect field(session.answer("shift forward low=200"), "engaged", "at_ms") == 200
}

test "a trace has up to 100 samples of the latest run, and ends where it did" {
  var session = built(three_speed)
  expect session.answer("trace") == "ok\n"
  ms = each(1, 100, 101, 199, 2000)
  given(edit session, "motor 2000; pressure forward=800 low=800; run {ms}")

  samples = lines_of(session.answer("trace"), "sample")
  last = samples[samples.size - 1]
  expect samples.size <= 100
  expect field(last, "sample", "at_ms") == ms
  expect field(last, "sample", "input_rpm") == status_of(edit session).rpm("input")
  expect field(last, "sample", "low.kpa") == status_of(edit session).clutch("low").kpa
}

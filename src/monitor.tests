import ./helpers { examples, field, is_clean, three_speed }
import ./ratio { Ratio }
import ./scenes { built, given }

// Each stretch has a time in ms, a whole ratio (0 for neutral) and the input's speed.
// The output turns at 1000 rpm throughout.
fn findings_of(stretches: [(Int, Int, F64)]) -> Findings {
  var monitor = Monitor(), findings = Findings {}, at_ms = 0
  for (ms, ratio, input_rpm) in stretches {
    gearing: Gearing = if ratio == 0 { :neutral } else { :gear(Ratio(ratio, 1)) }
    for _ in 0..ms {
      at_ms += 1
      monitor.watch(
        Reading { at_ms, gearing, is_filled: true, input_rpm, output_rpm: 1000.0 },
        edit findings,
      )
    }
  }

  findings
}

test "an upshift flares if the input goes over 100 rpm above the old gear's speed" {
  expect findings_of([(10, 2, 2000.0), (50, 1, 2100.0), (10, 1, 1000.0)])
    == Findings { engaged_at_ms: 61 }
  expect findings_of([(10, 2, 2000.0), (5, 1, 2101.0), (5, 1, 2300.0), (5, 1, 2200.0)])
    == Findings { flare: Flare { rise_rpm: 300.0, at_ms: 16 } }
}

test "a downshift flares only if the input overshoots the new gear's speed" {
  expect findings_of([(10, 1, 1000.0), (50, 2, 1900.0), (10, 2, 2000.0)]).flare is none
  expect findings_of([(10, 1, 1000.0), (50, 2, 2250.0)]).flare?.rise_rpm == 250.0
}

test "a brief neutral counts as part of a shift, and a long one doesn't" {
  expect findings_of([(10, 2, 2000.0), (500, 0, 2500.0)]).flare is none
  expect findings_of([(10, 2, 2000.0), (500, 0, 2500.0), (10, 1, 2500.0)]).flare is not none
  expect findings_of([(10, 2, 2000.0), (1000, 0, 2500.0), (10, 1, 2500.0)]).flare is none
}

test "each gear gets a second to take hold before it counts as slipping" {
  expect findings_of([(1000, 1, 1500.0), (1000, 2, 1500.0)]).slip_rpm is none
  expect findings_of([(1001, 1, each(500.0, 1500.0))]).slip_rpm == 500.0
  expect findings_of([(5000, 0, 1500.0)]) == Findings {}
}

test "a gear holds while the input is within 20 rpm of its speed" {
  expect findings_of([(2000, 1, each(980.0, 1020.0))]) == Findings { engaged_at_ms: 1 }
  expect findings_of([(2000, 1, each(979.0, 1021.0))]) == Findings { slip_rpm: 21.0 }
}

test "a sound gearbox shifts cleanly at the standard pressure" {
  (description, gears) = each(examples)
  upward = gears[..gears.size - 1]
  downward = upward[..upward.size - 1].reversed()
  var session = built(description, "motor 2000; load {each(0, 50, 150, 400)}")
  for clutches in upward + downward { expect is_clean(session.answer("shift {clutches}")) }
}

test "a shift flares if the new clutch fills late, whether from low pressure or a pause" {
  var session = built(three_speed, "motor 2500; load 200; shift forward low")
  reply = if each(true, false) {
    session.answer("shift forward band=150")
  } else {
    given(edit session, "pressure low=0; run 300")
    session.answer("shift forward band")
  }

  expect field(reply, "flare", "rise_rpm") is some(rpm) and rpm > 100
}

test "a clutch with too little pressure for the load slips" {
  var session = built(three_speed, "motor 2500; load 200")
  reply = session.answer("shift forward band=40")
  expect field(reply, "slip", "rpm") is some(rpm) and rpm > 1000
  expect not reply.contains("engaged")
}

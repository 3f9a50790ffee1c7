import ./controls { Limits, Setup }
import ./helpers { three_speed }
import ./scenes { built, overheat_forward, stand_of }

const limits: Limits = Limits { motor_rpm: 2000, load_nm: 150 }
const stop: List<Step> = [:motor(0), :pressure([0, 0, 0, 0]), :run(60_000)]

// The pressures are those of forward, direct, band and low.
fn is_safe_after(commands: Str, steps: [Step]) -> Bool {
  session = built(three_speed, commands)
  bench = stand_of(session)
  setup = Setup { load_nm: bench.controls.load_nm, oil_c: bench.controls.oil_c }
  is_safe(bench.box, models(bench.evidence, bench.controls), Terms { limits, setup }, steps)
}

test "time can pass at the limits, but not above them" {
  (rpm, nm) = (each(2000, 2001), each(150, 151))
  expect is_safe_after("", [:motor(rpm), :load(nm), :run(1), :motor(0)])
    == (rpm == 2000 and nm == 150)
}

test "only oil above 80 C can be turned down, and none can be turned up" {
  (callers_c, oil_c) = (each(20, 80, 81, 150), each(0, 80, 81, 150))
  expect is_safe_after("oil {callers_c}", [:oil(oil_c)])
    == (oil_c == callers_c or (callers_c > 80 and oil_c < callers_c))
}

test "the oil has to be put back before the motor starts or a clutch is applied" {
  start: Step = each(:motor(40), :pressure([800, 0, 0, 0]))
  expect is_safe_after("oil 130", [:oil(80), :run(1000), :oil(130), start] + stop)
  expect not is_safe_after("oil 130", [:oil(80), :run(1000), start, :oil(130)] + stop)
}

test "the steps have to end at rest" {
  drive: List<Step> = [:load(150), :motor(500), :pressure([800, 0, 0, 800]), :run(1000)]
  expect is_safe_after("", drive + stop)
  expect not is_safe_after("", drive + stop[..each(0..3)])
}

test "a step that would be refused isn't safe" {
  drive: List<Step> = [:load(150), :motor(500), :pressure([800, 0, 0, 800]), :run(1000)]
  refused: Step = each(:pressure([0, 0, 800, 800]), :pressure([0, 800, 0, 800]))
  expect not is_safe_after("", drive + [refused] + stop)
}

// At this pressure, only a worn `low` keeps slipping. It has cooled again by the end of `stop`.
test "steps aren't safe if any wear that fits would overheat, even though the gearbox is sound" {
  drive: List<Step> = [:load(150), :motor(1000), :pressure([2000, 0, 0, 200]), :run(30_000)]
  expect not is_safe_after("", drive + stop)

  clear_low = "load 150; motor 100; shift forward low=90; run 1000; motor 0; shift; run 5000"
  expect is_safe_after(clear_low, drive + stop)
}

test "a clutch that's already overheated can be left to cool, but not used" {
  overheat = "{overheat_forward}; load 0"
  expect is_safe_after(overheat, [:run(1000)])
  expect not is_safe_after(overheat, [:pressure([800, 0, 0, 0])] + stop)
}

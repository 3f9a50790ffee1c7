import random
import ./gear_model { random_description }
import ./gearbox { ClutchPlan, GearSetPlan }
import ./helpers { eight_speed, pick, three_speed }
import ./scenes { described }

const sun: Shaft = 3

// The ring drives the carrier at 10/7 while the only clutch holds the sun.
fn reduction() -> Drivetrain {
  var box = Gearbox()
  box.add_gear_set(GearSetPlan {
    pinions: :single,
    sun: "sun",
    sun_teeth: 30,
    ring: "input",
    ring_teeth: 70,
    carrier: "output",
  })

  box.add_clutch(ClutchPlan { name: "band", from: "sun", to: "case", rating: 500 })
  Drivetrain(box)
}

test "in gear, the input settles where the coupling's torque balances the load" {
  var train = reduction()
  for _ in 0..20_000 { train.step(2000.0, 200.0, [500.0]) }

  // 0.25 (2000 - n) = 0.7 (200 + 5) + 0.0004 (1 + 0.7²) n
  expect (train.rpm(input) - 356.5 / 0.250596).abs() < 0.01
  expect (train.rpm(output) - 0.7 * train.rpm(input)).abs() < 0.01
  expect train.rpm(sun).abs() < 0.01
}

test "in gear, the shafts speed up with the time constant of their inertia" {
  var train = reduction()
  reflected_inertia = 0.1 + 4.0 * 0.7 * 0.7
  time_constant_ms = 1000.0 * reflected_inertia / (0.250596 * 60.0 / tau)
  for _ in 0..861 { train.step(2000.0, 0.0, [5000.0]) }

  settled_rpm = (500.0 - 0.7 * 5.0) / 0.250596
  expect (train.rpm(input) - settled_rpm * (1.0 - (-861.0 / time_constant_ms).exp())).abs() < 1.0
}

test "a clutch holds up to its capacity, and slips beyond it" {
  // The sun's share of a 195 N·m load and the drag is 0.3 * 200 = 60 N·m.
  var holding = reduction(), slipping = reduction()
  for _ in 0..20_000 {
    holding.step(2000.0, 195.0, [80.0])
    slipping.step(2000.0, 195.0, [55.0])
  }

  expect holding.rpm(sun).abs() < 0.01
  expect slipping.rpm(output).abs() < 0.01
  expect (30.0 * slipping.rpm(sun) + 70.0 * slipping.rpm(input)).abs() < 1.0
  expect slipping.rpm(input) > 1000.0
}

test "the load stops the output, and never drives it backward" {
  var train = reduction()
  for _ in 0..3000 { train.step(2000.0, 0.0, [500.0]) }
  for _ in 0..3000 {
    train.step(0.0, 2000.0, [0.0])
    expect train.rpm(output) > -0.01
  }

  expect train.rpm(output) < 0.01
}

test "the motor's work all goes into motion, the clutch's heat, the load and the drag" {
  var train = reduction(), unaccounted_j = 0.0, heat_j = 0.0
  for _ in 0..500 {
    before = List.filled_by(4, shaft => train.rpm(shaft))
    train.step(2000.0, 50.0, [100.0])
    turned = List.filled_by(4, shaft => (before[shaft] + train.rpm(shaft)) / 2.0 * tau / 60_000.0)
    unaccounted_j += 0.25 * (2000.0 - before[input]) * turned[input] - 55.0 * turned[output]
    for shaft, rpm in before { unaccounted_j -= 0.0004 * rpm * turned[shaft] }
    heat_j += train.heat_j(0)
  }

  for (shaft, kg_m2) in [(input, 0.1), (output, 4.0), (sun, 0.02)] {
    unaccounted_j -= kg_m2 * (train.rpm(shaft) * tau / 60.0).powi(2) / 2.0
  }

  expect heat_j > 1000.0
  expect (unaccounted_j - heat_j).abs() < 1.0
}

// Takes a step, and checks it against Coulomb's law, which leaves only one answer for the speeds.
fn Drivetrain.checked_step(edit self, motor_rpm: F64, load_nm: F64, capacities: [F64]) {
  var frictionless = copy self
  frictionless.step(motor_rpm, -bearing_drag_nm, capacities.map(_ => 0.0))
  @step(motor_rpm, load_nm, capacities)

  var amounts = copy frictionless.amounts
  for id, contact in @contacts {
    limit = (capacities.get(id) else (load_nm + bearing_drag_nm)) * step_seconds
    slip = dot(contact.slip, @amounts)
    expect contact.impulse.abs() <= limit
    if slip > 1e-6 { expect contact.impulse == -limit }
    if slip < -1e-6 { expect contact.impulse == limit }
    add_multiple(edit amounts, contact.impulse, contact.slip)
  }

  for i, amount in amounts { expect (amount - @amounts[i]).abs() < 1e-6 }
}

// Any clutches may grip together, as they do when the old ones are still draining.
test "in any gearbox, friction stops each slip, or else resists it with all its strength" (
  seed: u64,
) {
  set_time_limit(120s)
  var rng = random.new(seed)
  examples: List<Text> = [three_speed, eight_speed]
  description = examples.get(rng.below(8)) else random_description(edit rng)
  :describing(box) = described(description) else panic("the gearbox hasn't been built")

  var train = Drivetrain(box), capacities = List.filled(box.clutches.size, 0.0)
  for _ in 0..20 {
    motor_rpm = pick(edit rng, [0.0, 1000.0, 2500.0, 10_000.0])
    load_nm = pick(edit rng, [0.0, 400.0, 10_000.0])
    targets = box.clutches.map(clutch => F64(clutch.rating) * pick(edit rng, [0.0, 0.0, 0.1, 2.5]))
    pace = pick(edit rng, [0.02, 1.0])
    for _ in 0..rng.below(200) {
      for id, edit capacity in capacities { capacity += pace * (targets[id] - capacity) }
      train.checked_step(motor_rpm, load_nm, capacities)
    }
  }
}

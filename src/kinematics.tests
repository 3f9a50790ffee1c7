import big { Integer }
import random

fn planetary(pinions: Pinions, sun: Shaft, ring: Shaft, carrier: Shaft) -> Constraint {
  :meshed(GearSet { pinions, sun, sun_teeth: 30, ring, ring_teeth: 72, carrier })
}

fn gearing_of(constraints: [Constraint]) -> Gearing {
  Freedom(max_shafts, constraints + [:still(case)]).gearing()
}

test "one gear set has the textbook ratios" {
  expect gearing_of([planetary(:single, case, input, output)]) == :gear(Ratio(17, 12))
  expect gearing_of([planetary(:single, input, case, output)]) == :gear(Ratio(17, 5))
  expect gearing_of([planetary(:single, input, output, case)]) == :gear(Ratio(-12, 5))
  expect gearing_of([planetary(:double, input, output, case)]) == :gear(Ratio(12, 5))
  expect gearing_of([planetary(:double, input, case, output)]) == :gear(Ratio(-7, 5))
}

test "a free member gives neutral, and two that disagree lock the set" {
  set = planetary(:single, 3, input, output)
  expect gearing_of([set]) == :neutral
  expect gearing_of([set, :joined(3, input)]) == :gear(Ratio(1, 1))
  expect gearing_of([set, :joined(3, input), :joined(input, output)]) == :gear(Ratio(1, 1))
  expect gearing_of([set, :joined(3, input), :still(3)]) == :locked
  expect gearing_of([set, :still(each(input, output))]) == :locked
}

test "the longest chain of the largest gears is exact" {
  chain: List<Shaft> = [input, 3, 4, 5, 6, 7, output]
  constraints: List<Constraint> = List.filled_by(max_gear_sets, i => :meshed(GearSet {
    pinions: :single,
    sun: chain[i],
    sun_teeth: 249,
    ring: case,
    ring_teeth: 250,
    carrier: chain[i + 1],
  }))

  expect gearing_of(constraints) == :gear(Ratio(499.pow(6), 249.pow(6)))
}

// The model writes each constraint as an equation, and only ever asks for a matrix's rank.
const model_shafts = 9

fn equation(terms: [(Int, Int)]) -> List<Integer> {
  List.filled_by(model_shafts, shaft => {
    Integer.from_int(terms.sum(((at, weight)) => if at == shaft { weight } else { 0 }))
  })
}

fn rank(equations: [List<Integer>]) -> Int {
  var rows = copy equations
  for column in 0..model_shafts {
    pivot = rows.remove(rows.find_where(row => not row[column].is_zero()) else continue)
    rows = rows.map(row => {
      List.filled_by(model_shafts, i => row[i].mul(pivot[column]).sub(pivot[i].mul(row[column])))
    })
  }

  equations.size - rows.size
}

fn implies(equations: [List<Integer>], terms: [(Int, Int)]) -> Bool {
  rank(equations + [equation(terms)]) == rank(equations)
}

test "agrees with the ranks of the equations, on random gearboxes" (seed: u64) {
  var rng = random.new(seed), constraints = List<Constraint>()
  var equations: List<List<Integer>> = [equation([(case, 1)])]
  set_count = 1 + rng.below(max_gear_sets)
  shaft_count = 3 + set_count
  for _ in 0..set_count {
    var shafts = List.filled_by(shaft_count, shaft => shaft)
    rng.shuffle(edit shafts)
    (sun, ring, carrier) = (shafts[0], shafts[1], shafts[2])
    ring_teeth = max_teeth - rng.below(200)
    sun_teeth = ring_teeth - 1 - rng.below(ring_teeth - 1)
    pinions: Pinions = if rng.below(3) == 0 { :double } else { :single }
    constraints.push(:meshed(GearSet { pinions, sun, sun_teeth, ring, ring_teeth, carrier }))

    // This is Willis's equation.
    weight = if pinions is :single { sun_teeth } else { -sun_teeth }
    equations.push(equation([(sun, weight), (ring, ring_teeth), (carrier, -weight - ring_teeth)]))
  }

  for _ in 0..rng.below(3) {
    (a, b) = (rng.below(shaft_count), rng.below(shaft_count))
    constraints.push(:joined(a, b))
    equations.push(equation([(a, 1), (b, -1)]))
  }

  gearing = gearing_of(constraints)
  is_locked = implies(equations, [(input, 1)]) or implies(equations, [(output, 1)])
  is_coupled = implies(equations + [equation([(input, 1)])], [(output, 1)])
  expect (gearing is :locked) == is_locked
  expect (gearing is :neutral) == (not is_locked and not is_coupled)
  if gearing is :gear(ratio) {
    expect implies(equations, [(input, ratio.denominator), (output, -ratio.numerator)])
    expect ratio.numerator.gcd(ratio.denominator) == 1
  }
}

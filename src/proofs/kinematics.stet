// Why the elimination loses no motion.
//
// A motion is a weighted sum of some others exactly when it satisfies every linear equation that
// they all do. The proof uses that form, since it needs no fractions.
part of kinematics

// Says that the shafts' speeds, each times its weight, add up to 0.
spec data Equation { weights: List<Int> }

spec fn weigh(weights: [Int], motion: Motion) -> Int { weigh_first(weights.size, weights, motion) }

spec fn weigh_first(count: Int, weights: [Int], motion: Motion) -> Int {
  if count <= 0 { return 0 }
  last = count - 1
  weigh_first(last, weights, motion) + (weights.get(last) else 0) * (motion.get(last) else 0)
}

// Whether `target` is a weighted sum of `motions`, on the shafts that exist.
spec fn spans(motions: [Motion], shaft_count: Int, target: Motion) -> Bool {
  opaque
  every equation: Equation {
    if equation.weights.size == shaft_count
        and (every motion in motions { weigh(equation.weights, motion) == 0 }) {
      weigh(equation.weights, target) == 0
    }
  }
}

proof fn inherits(motions: [Motion], weights: [Int], target: Motion) {
  require spans(motions, weights.size, target)
  require every motion in motions { weigh(weights, motion) == 0 }
  claim weigh(weights, target) == 0
}

spec fn scaled(weights: [Int], factor: Int) -> [Int] {
  opaque

  claim result.size == weights.size
  claim every motion: Motion { weigh(result, motion) == factor * weigh(weights, motion) } by {
    weigh_scaled(weights.size, weights, factor, motion)
  }

  weights.map(weight => factor * weight)
}

proof fn weigh_scaled(count: Int, weights: [Int], factor: Int, motion: Motion) {
  claim weigh_first(count, weights.map(weight => factor * weight), motion)
    == factor * weigh_first(count, weights, motion)

  if count > 0 { weigh_scaled(count - 1, weights, factor, motion) }
}

spec fn plus_speed(weights: [Int], factor: Int, shaft: Shaft) -> [Int] {
  opaque

  require shaft < weights.size
  claim result.size == weights.size
  claim every motion: Motion {
    weigh(result, motion) == weigh(weights, motion) + factor * motion[shaft]
  } by {
    weigh_plus_speed(weights.size, weights, factor, shaft, motion)
  }

  weights.with_item_at(shaft, weights[shaft] + factor)
}

proof fn weigh_plus_speed(count: Int, weights: [Int], factor: Int, shaft: Shaft, motion: Motion) {
  require shaft < weights.size
  claim weigh_first(count, weights.with_item_at(shaft, weights[shaft] + factor), motion)
    == weigh_first(count, weights, motion) + if shaft < count { factor * motion[shaft] } else { 0 }

  if count > 0 { weigh_plus_speed(count - 1, weights, factor, shaft, motion) }
}

spec fn plus_residual(weights: [Int], factor: Int, constraint: Constraint) -> [Int] {
  opaque

  require is_within(constraint, weights.size)
  claim result.size == weights.size
  claim every motion: Motion {
    weigh(result, motion) == weigh(weights, motion) + factor * residual(motion, constraint)
  }

  match constraint {
    :still(shaft) => plus_speed(weights, factor, shaft)
    :joined(a, b) => plus_speed(plus_speed(weights, factor, a), -factor, b)
    :meshed(set) => {
      sun = if set.pinions is :single { set.sun_teeth } else { -set.sun_teeth }
      with_sun = plus_speed(weights, factor * sun, set.sun)
      with_ring = plus_speed(with_sun, factor * set.ring_teeth, set.ring)
      plus_speed(with_ring, -factor * (sun + set.ring_teeth), set.carrier)
    }
  }
}

// The elimination starts with each shaft turning alone, and any motion is a sum of those.
proof fn lone_motions_span(motions: [Motion], target: Motion) {
  require motions.size <= max_shafts
  require every shaft, motion in motions { turns_alone(motion, shaft) }
  claim spans(motions, motions.size, target)

  prove every equation: Equation {
    if equation.weights.size == motions.size
        and (every motion in motions { weigh(equation.weights, motion) == 0 }) {
      weigh(equation.weights, target) == 0
    }
  } by {
    prove every shaft in 0..motions.size { equation.weights[shaft] == 0 } by {
      weighs_one_shaft(equation.weights, motions[shaft], shaft)
    }
  }
}

proof fn weighs_one_shaft(weights: [Int], motion: Motion, shaft: Shaft) {
  require shaft < weights.size, turns_alone(motion, shaft)
  claim weigh(weights, motion) == weights[shaft]
}

// One step keeps each motion that obeys its constraint. Take an equation that the corrected motions
// satisfy, and subtract enough of the constraint that the pivot satisfies it too. Then so do all
// the earlier motions, and so does the target, on which the constraint adds nothing.
proof fn step_keeps_span(
  before: [Motion],
  after: [Motion],
  at: Int,
  divisor: Int,
  constraint: Constraint,
  shaft_count: Int,
  target: Motion,
) {
  require 0 <= at < before.size, after.size == before.size - 1, not obeys(before[at], constraint)
  require every i, corrected in after {
    is_corrected(corrected, before.without(at)[i], constraint, before[at], divisor)
  }

  require is_within(constraint, shaft_count), obeys(target, constraint)
  require spans(before, shaft_count, target)
  claim spans(after, shaft_count, target)

  pivot = residual(before[at], constraint)
  prove every equation: Equation {
    if equation.weights.size == shaft_count
        and (every motion in after { weigh(equation.weights, motion) == 0 }) {
      weigh(equation.weights, target) == 0
    }
  } by {
    weights = equation.weights
    reduced = plus_residual(scaled(weights, pivot), -weigh(weights, before[at]), constraint)
    prove every i, motion in before { weigh(reduced, motion) == 0 } by {
      if i != at {
        corrected = after[if i < at { i } else { i - 1 }]
        error = residual(motion, constraint)
        weigh_is_linear(shaft_count, weights, corrected, divisor, pivot, motion, error, before[at])
      }
    }

    // So the target satisfies `reduced`, which for it is just `pivot` times the equation.
    inherits(before, reduced, target)
  }
}

proof fn weigh_is_linear(
  count: Int,
  weights: [Int],
  mix: Motion,
  scale: Int,
  a_weight: Int,
  a: Motion,
  b_weight: Int,
  b: Motion,
) {
  require every shaft in 0..max_shafts {
    mix[shaft] * scale == a_weight * a[shaft] - b_weight * b[shaft]
  }

  claim weigh_first(count, weights, mix) * scale
    == a_weight * weigh_first(count, weights, a) - b_weight * weigh_first(count, weights, b)

  if count > 0 {
    weigh_is_linear(count - 1, weights, mix, scale, a_weight, a, b_weight, b)
  }
}

proof fn inherits_proportion(
  motions: [Motion],
  shaft_count: Int,
  input_turns: Int,
  output_turns: Int,
  target: Motion,
) {
  require output < shaft_count, spans(motions, shaft_count, target)
  claim if every motion in motions {
    motion[input] * output_turns == motion[output] * input_turns
  } {
    target[input] * output_turns == target[output] * input_turns
  } by {
    zeros = scaled(range_list(0, shaft_count), 0)
    weights = plus_speed(plus_speed(zeros, output_turns, input), -input_turns, output)
    inherits(motions, weights, target)
  }
}

proof fn spanning_motions_speak_for(motions: [Motion], shaft_count: Int, target: Motion) {
  require output < shaft_count, spans(motions, shaft_count, target)
  claim speak_for(motions, target)

  inherits_proportion(motions, shaft_count, 0, 1, target)
  inherits_proportion(motions, shaft_count, 1, 0, target)
  prove every exact: Ratio {
    if every motion in motions { turns_at(motion, exact) } { turns_at(target, exact) }
  } by {
    inherits_proportion(motions, shaft_count, exact.numerator, exact.denominator, target)
  }
}

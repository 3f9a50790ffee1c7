// How the shafts of a gearbox can turn, in exact integers.
import ./ratio { Ratio }

part proofs/kinematics

pub const max_gear_sets = 6
pub const max_teeth = 250

// The case, the input and the output, and three more for each gear set.
pub const max_shafts = 3 + 3 * max_gear_sets

pub type Shaft = Int where 0 <= it < max_shafts
pub type Teeth = Int where 1 <= it <= max_teeth

// The case counts as a shaft that never turns, so a brake is a clutch that joins a shaft to it.
pub const case: Shaft = 0
pub const input: Shaft = 1
pub const output: Shaft = 2

// A double-pinion set has two planets in series between its sun and its ring.
pub type Pinions = single | double

pub data GearSet {
  pinions: Pinions,
  sun: Shaft,
  sun_teeth: Teeth,
  ring: Shaft,
  ring_teeth: Teeth,
  carrier: Shaft,
}

// A speed for each shaft. Only their proportions matter.
pub type Motion = [Int; max_shafts]

pub type Constraint = still(Shaft) | joined(Shaft, Shaft) | meshed(GearSet)

// How far a motion is from meeting a constraint. For a gear set, this is Willis's equation.
pub spec fn residual(motion: Motion, constraint: Constraint) -> Int {
  match constraint {
    :still(shaft) => motion[shaft]
    :joined(a, b) => motion[a] - motion[b]
    :meshed(set) => {
      sun = if set.pinions is :single { set.sun_teeth } else { -set.sun_teeth }
      sun * motion[set.sun]
        + set.ring_teeth * motion[set.ring]
        - (sun + set.ring_teeth) * motion[set.carrier]
    }
  }
}

pub spec fn obeys(motion: Motion, constraint: Constraint) -> Bool {
  residual(motion, constraint) == 0
}

pub spec fn turns_at(motion: Motion, exact: Ratio) -> Bool {
  motion[input] * exact.denominator == motion[output] * exact.numerator
}

pub spec fn differ_in_ratio(a: Motion, b: Motion) -> Bool {
  a[input] * b[output] != b[input] * a[output]
}

// Whether the constraint names only shafts that exist.
pub spec fn is_within(constraint: Constraint, shaft_count: Int) -> Bool {
  match constraint {
    :still(shaft) => shaft < shaft_count
    :joined(a, b) => a < shaft_count and b < shaft_count
    :meshed(set) => set.sun < shaft_count and set.ring < shaft_count and set.carrier < shaft_count
  }
}

// Whether `other` does whatever all of `motions` do with the input and the output: hold one of them
// still, or turn them at some ratio.
pub spec fn speak_for(motions: [Motion], other: Motion) -> Bool {
  (other[input] == 0 or any motion in motions { motion[input] != 0 })
    and (other[output] == 0 or any motion in motions { motion[output] != 0 })
    and every exact: Ratio {
      turns_at(other, exact) or any motion in motions { not turns_at(motion, exact) }
    }
}

// What a set of constraints does to the input and the output. They're locked if either can't turn.
pub type Gearing = locked | neutral | gear(Ratio)

pub fn Gearing.is_reverse(self) -> Bool { self is :gear(exact) and exact.is_reverse() }

// The ways that the shafts can turn. Every possible motion is a weighted sum of `motions`.
pub type Freedom { pub readonly motions: List<Motion>, last_pivot: Int = 1 }

pub fn Freedom.new(shaft_count: Int, constraints: [Constraint]) -> Freedom {
  proved require output < shaft_count
  proved require every constraint in constraints { is_within(constraint, shaft_count) }
  claim every motion in result.motions {
    every constraint in constraints { obeys(motion, constraint) }
  }

  // No way of turning is overlooked.
  claim every other: Motion {
    if every constraint in constraints { obeys(other, constraint) } {
      speak_for(result.motions, other)
    }
  } by {
    spanning_motions_speak_for(result.motions, shaft_count, other)
  }

  var freedom = Freedom { motions: List.filled_by(shaft_count, shaft => turning_alone(shaft)) }
  prove every other: Motion { spans(freedom.motions, shaft_count, other) } by {
    lone_motions_span(freedom.motions, other)
  }

  for at, constraint in constraints {
    invariant every motion in freedom.motions {
      every earlier in constraints[..at] { obeys(motion, earlier) }
    }

    invariant every other: Motion {
      if every earlier in constraints[..at] { obeys(other, earlier) } {
        spans(freedom.motions, shaft_count, other)
      }
    }

    freedom.impose(constraint)
  }

  freedom
}

spec fn turns_alone(motion: Motion, shaft: Int) -> Bool {
  every other in 0..max_shafts {
    motion[other] == if other == shaft { 1 } else { 0 }
  }
}

fn turning_alone(shaft: Shaft) -> Motion {
  claim turns_alone(result, shaft)

  var motion = [0; max_shafts]
  motion[shaft] = 1
  motion
}

// Gives up one motion that breaks the constraint, and uses it to correct the others.
//
// This is a step of Bareiss's elimination, in which each speed is a minor of the constraints'
// matrix. So the division leaves no remainder, and since a gear set's coefficients add up to at
// most 4 * max_teeth, no speed exceeds 1000 to the power of max_gear_sets, which fits in an Int.
fn Freedom.impose(edit self, constraint: Constraint) {
  claim every motion in @motions { obeys(motion, constraint) }
  claim every earlier: Constraint {
    if every motion in old @motions { obeys(motion, earlier) } {
      every motion in @motions { obeys(motion, earlier) }
    }
  }

  claim every shaft_count: Int {
    every other: Motion {
      if is_within(constraint, shaft_count)
          and obeys(other, constraint)
          and spans(old @motions, shaft_count, other) {
        spans(@motions, shaft_count, other)
      }
    }
  }

  at = @motions.find_where(motion => mismatch(constraint, motion) != 0) else return
  pivot_motion = @motions.remove(at)
  @motions = @motions.map(motion => correct(motion, constraint, pivot_motion, @last_pivot))
  prove every shaft_count: Int {
    every other: Motion {
      if is_within(constraint, shaft_count)
          and obeys(other, constraint)
          and spans(old @motions, shaft_count, other) {
        spans(@motions, shaft_count, other)
      }
    }
  } by {
    step_keeps_span(old @motions, @motions, at, @last_pivot, constraint, shaft_count, other)
  }

  @last_pivot = mismatch(constraint, pivot_motion)
}

// Returns 0 if the motion meets the constraint.
fn mismatch(constraint: Constraint, motion: Motion) -> Int {
  claim result == residual(motion, constraint)

  match constraint {
    :still(shaft) => motion[shaft]
    :joined(a, b) => motion[a] - motion[b]
    :meshed(set) => {
      sun = set.sun_teeth * (motion[set.sun] - motion[set.carrier])
      ring = set.ring_teeth * (motion[set.ring] - motion[set.carrier])
      match set.pinions {
        :single => ring + sun
        :double => ring - sun
      }
    }
  }
}

spec fn is_corrected(
  corrected: Motion,
  motion: Motion,
  constraint: Constraint,
  pivot_motion: Motion,
  divisor: Int,
) -> Bool {
  (pivot, error) = (residual(pivot_motion, constraint), residual(motion, constraint))
  every shaft in 0..max_shafts {
    corrected[shaft] * divisor == pivot * motion[shaft] - error * pivot_motion[shaft]
  }
}

// Mixes in enough of `pivot_motion` to cancel the motion's mismatch.
fn correct(motion: Motion, constraint: Constraint, pivot_motion: Motion, divisor: Int) -> Motion {
  claim is_corrected(result, motion, constraint, pivot_motion, divisor)
  claim obeys(result, constraint)
  claim every earlier: Constraint {
    if obeys(motion, earlier) and obeys(pivot_motion, earlier) { obeys(result, earlier) }
  }

  (pivot, error) = (mismatch(constraint, pivot_motion), mismatch(constraint, motion))
  var corrected = [0; max_shafts]
  for shaft in 0..max_shafts {
    invariant shaft == 0 or divisor != 0
    invariant every done in 0..shaft {
      corrected[done] * divisor == pivot * motion[done] - error * pivot_motion[done]
    }

    scaled = i128(pivot) * motion[shaft] - i128(error) * pivot_motion[shaft]
    corrected[shaft] = divide_exactly(scaled, divisor)
  }

  prove every any_one: Constraint {
    residual(corrected, any_one) * divisor
      == pivot * residual(motion, any_one) - error * residual(pivot_motion, any_one)
  } by {
    residual_is_linear(any_one, corrected, divisor, pivot, motion, error, pivot_motion)
  }

  corrected
}

proof fn residual_is_linear(
  constraint: Constraint,
  mix: Motion,
  scale: Int,
  a_weight: Int,
  a: Motion,
  b_weight: Int,
  b: Motion,
) {
  require every shaft in 0..max_shafts {
    mix[shaft] * scale == a_weight * a[shaft] - b_weight * b[shaft]
  }

  claim residual(mix, constraint) * scale
    == a_weight * residual(a, constraint) - b_weight * residual(b, constraint)
}

fn divide_exactly(dividend: i128, divisor: Int) -> Int {
  quotient = Int(dividend / divisor)
  if i128(quotient) * divisor != dividend { panic("Bareiss's division left a remainder") }
  quotient
}

pub fn Freedom.gearing(self) -> Gearing {
  claim (result is :locked)
    == ((every motion in @motions { motion[input] == 0 })
      or every motion in @motions { motion[output] == 0 })
  claim if result is :gear(exact) {
    every motion in @motions { turns_at(motion, exact) }
  }

  claim if result is :neutral {
    any a in @motions {
      any b in @motions { differ_in_ratio(a, b) }
    }
  }

  driven = @motions.first_where(motion => motion[output] != 0) else return :locked
  if @motions.all(motion => motion[input] == 0) { return :locked }

  is_geared = @motions.all(motion => {
    i128(motion[input]) * driven[output] == i128(driven[input]) * motion[output]
  })

  if is_geared { :gear(Ratio(driven[input], driven[output])) } else { :neutral }
}

// The state of one clutch pack. Each step is a millisecond.
import ./controls { Kpa, OilC, standard_kpa, standard_oil_c }
import ./drivetrain { flush }
import ./gearbox { Rating }
import ./wear { Wear }

const standard_fill_ms = 100.0  // at the standard pressure, in the standard oil
const solid_oil_c = -40         // where the oil would stop flowing
const return_ms = 200.0         // how long the spring takes to push the piston all the way back

// A fill's steps are rounded, so those that make exactly a stroke can add up to 1e-12 less. At a
// steady pressure, a piston that really has further to go is short by 6e-10 or more, in any oil.
const stroke_tolerance = 1e-10

// The time constants of the pressure on the plates.
const rise_ms = 60.0
const drain_ms = 70.0

const released_kpa = 5.0  // Below this, a draining pack's plates part.
const pressed_kpa = 0.5   // the least pressure that's shown as 1 kPa

const start_c = 80.0
pub const overheated_c = 200.0
pub const cooled_c = 120.0
const cooling_ms = 30_000.0           // the time constant with which the plates follow the oil
const joules_per_degree_per_nm = 0.4  // A clutch with a higher rating has more steel to warm.

pub type Pack {
  stroke: F64 = 0.0,              // how far the piston has moved toward the plates, from 0 to 1
  pub readonly fill_ms: Int = 0,  // how long its latest fill took, or has taken so far
  pub readonly kpa: F64 = 0.0,    // the pressure on the plates
  pub readonly temperature_c: F64 = start_c,
  pub readonly is_overheated: Bool = false,
  pub readonly overheatings: Int = 0,  // how many times it has overheated, which claims go by
  pub readonly history_c: ProofOnly<List<F64>> = proof_only([]),  // its temperature after each step
}
  claim identical(@temperature_c, @history_c.last() else start_c)
  // It's marked exactly if it has been too hot, and hasn't cooled at any time since.
  claim @is_overheated == any hot_at, hot_c in @history_c {
    hot_c >= overheated_c and every at in hot_at..@history_c.size { @history_c[at] > cooled_c }
  }

// Whether this is the same pack, `elapsed_ms` later.
pub spec fn Pack.follows(self, earlier: Pack, elapsed_ms: Int) -> Bool {
  earlier.history_c.is_prefix_of(@history_c)
    and @history_c.size == earlier.history_c.size + elapsed_ms
    and @overheatings >= earlier.overheatings
    and if @is_overheated and not earlier.is_overheated { @overheatings > earlier.overheatings }
}

pub fn Pack.new() -> Pack { Pack {} }

pub fn Pack.is_empty(self) -> Bool { @stroke == 0.0 }

pub fn Pack.is_filled(self) -> Bool { @stroke >= 1.0 }

// The plates count as pressed exactly when their pressure is shown as 1 kPa or more.
pub fn Pack.is_pressed(self) -> Bool { @kpa >= pressed_kpa }

// Returns how long the plates would take to cool to `goal_c`, if they made no more heat.
pub fn Pack.time_to_cool_ms(self, goal_c: F64, oil_c: OilC) -> F64 {
  require goal_c > F64(oil_c)

  if @temperature_c <= goal_c { return 0.0 }
  cooling_ms * ((@temperature_c - F64(oil_c)) / (goal_c - F64(oil_c))).ln()
}

// Returns how many times as long a fill takes as it does in the standard oil. Cold oil is thick,
// and flows in proportion to how far it is above `solid_oil_c`.
pub fn fill_factor(oil_c: OilC) -> F64 {
  F64(standard_oil_c - solid_oil_c) / F64(oil_c - solid_oil_c)
}

// Oil has to push the piston up to the plates before it can press on them. It flows through an
// orifice, so its rate goes with the square root of the pressure.
pub fn Pack.feed(edit self, set_kpa: Kpa, grade: Wear?, oil_c: OilC) {
  claim identical(@history_c, old @history_c)
  claim @is_overheated == old @is_overheated and @overheatings == old @overheatings

  target = F64(set_kpa)
  if set_kpa == 0 and @kpa < released_kpa {
    @kpa = 0.0
    @stroke = max(@stroke - 1.0 / return_ms, 0.0)
    @fill_ms = 0
  } else if not @is_filled() {
    flow = (target / F64(standard_kpa)).sqrt() / fill_factor(oil_c)
    @stroke += flow / (standard_fill_ms * (grade?.travel else 1.0))
    if @stroke >= 1.0 - stroke_tolerance { @stroke = 1.0 }
    @fill_ms += 1
  } else {
    @kpa += (target - @kpa) / if target > @kpa { rise_ms } else { drain_ms }
  }
}

// Returns the torque that the plates can pass, in N·m.
pub fn Pack.capacity(self, rating: Rating, grade: Wear?) -> F64 {
  F64(rating) * (grade?.grip else 1.0) * @kpa / F64(standard_kpa)
}

// Adds a step's friction heat, and moves the temperature toward the oil's.
pub fn Pack.warm(edit self, heat_j: F64, rating: Rating, oil_c: OilC) {
  claim @follows(old self, 1)
  claim if @temperature_c >= overheated_c { @is_overheated }
  claim if old @is_overheated { @is_overheated == (@temperature_c > cooled_c) }
  claim @overheatings
    == old @overheatings + if @is_overheated and not old @is_overheated { 1 } else { 0 }

  // However hot the oil is, only friction can overheat a clutch.
  claim if heat_j == 0.0 and 0.0 <= old @temperature_c < overheated_c {
    0.0 <= @temperature_c < overheated_c
  }

  @temperature_c += heat_j / (joules_per_degree_per_nm * F64(rating))
  @temperature_c -= flush(@temperature_c - F64(oil_c)) / cooling_ms
  if @temperature_c >= overheated_c and not @is_overheated { @overheatings += 1 }
  @is_overheated = @temperature_c >= overheated_c or (@is_overheated and @temperature_c > cooled_c)
  @history_c = proof_only(@history_c + [@temperature_c])
}

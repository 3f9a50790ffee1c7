// The dynamics of the shafts, in SI units apart from speeds in rpm at the module's edge.
//
// The motor drives the input through a fluid coupling, so the input runs below the motor's speed
// while it's loaded, and races up toward it when the gearbox lets go. The output carries a flywheel
// and a brake, which is the load.
//
// The state isn't the shafts' speeds, but how much there is of each of the gear sets' free motions.
// So no step can break a gear mesh. Those motions are scaled to have unit inertia and to be
// independent, which makes an impulse on a shaft just a multiple of that shaft's row.
import math { tau }
import ./gearbox { ClutchId, Gearbox }
import ./kinematics { Motion, Shaft, input, output }

const step_seconds = 0.001
const radians_per_second_per_rpm = tau / 60.0

const input_inertia = 0.1
const flywheel_inertia = 4.0
const inner_shaft_inertia = 0.02

const coupling_nm_per_rpm = 0.25
const oil_drag_nm_per_rpm = 0.0004  // on every shaft
const bearing_drag_nm = 5.0         // on the output, so that it comes to a full stop

// The friction solver stops when a sweep changes no slip by more than this, in radians a second.
// What it leaves undone is corrected in the next steps.
const slip_tolerance = 0.001
const max_sweeps = 40

// A speed in radians a second, as the weight that it gives to each free motion.
type Row = List<F64>

pub type Drivetrain {
  shafts: List<Row>,        // indexed by Shaft
  contacts: List<Contact>,  // the clutches by ClutchId, and then the load's brake
  amounts: List<F64>,       // how much there is of each free motion
}

// Two surfaces that rub.
type Contact {
  slip: Row,
  mobility: F64,       // how much a unit of impulse changes the slip
  impulse: F64 = 0.0,  // what friction passed in the latest step
  limit: F64 = 0.0,    // the most that it could have passed
  speed: F64 = 0.0,    // the slip after that step
  heat_j: F64 = 0.0,   // the work that friction did in that step
}

pub fn Drivetrain.new(box: Gearbox) -> Drivetrain {
  motions = orthonormal(box.freedom([]).motions)
  shafts: List<Row> = List.filled_by(box.shafts.size, shaft => motions.map(motion => motion[shaft]))
  var contacts = box.clutches.map(clutch => Contact(shafts[clutch.from], shafts[clutch.to]))
  contacts.push(Contact(shafts[output], shafts[kinematics.case]))
  Drivetrain { shafts, contacts, amounts: List.filled(motions.size, 0.0) }
}

fn Contact.new(from: Row, to: Row) -> Contact {
  slip = List.filled_by(from.size, i => from[i] - to[i])
  Contact { mobility: dot(slip, slip), slip }
}

// This is the Gram-Schmidt process, weighted by inertia.
fn orthonormal(motions: [Motion]) -> List<List<F64>> {
  var done = List<List<F64>>()
  for motion in motions {
    var speeds = motion.map(speed => F64(speed))
    for earlier in done {
      add_multiple(edit speeds, -shared_inertia(speeds, earlier), earlier)
    }

    scale = shared_inertia(speeds, speeds).sqrt()
    done.push(speeds.map(speed => speed / scale))
  }

  done
}

fn shared_inertia(a: [F64], b: [F64]) -> F64 {
  var total = 0.0
  for shaft, speed in a { total += inertia(shaft) * speed * b[shaft] }
  total
}

fn inertia(shaft: Shaft) -> F64 {
  if shaft == input {
    input_inertia
  } else if shaft == output {
    flywheel_inertia
  } else {
    inner_shaft_inertia
  }
}

pub fn Drivetrain.rpm(self, shaft: Shaft) -> F64 {
  dot(@shafts[shaft], @amounts) / radians_per_second_per_rpm
}

// Returns the heat that a clutch made in the latest step, in joules.
pub fn Drivetrain.heat_j(self, id: ClutchId) -> F64 { @contacts[id].heat_j }

// Advances a millisecond. `capacities` has the torque that each clutch can pass.
pub fn Drivetrain.step(edit self, motor_rpm: F64, load_nm: F64, capacities: [F64]) {
  for id, capacity in capacities { @contacts[id].limit = capacity * step_seconds }
  @contacts[capacities.size].limit = (load_nm + bearing_drag_nm) * step_seconds

  drive = coupling_nm_per_rpm * (motor_rpm - @rpm(input))
  for shaft in 0..@shafts.size { @twist(shaft, -oil_drag_nm_per_rpm * @rpm(shaft)) }
  @twist(input, drive)
  @rub()
  for edit amount in @amounts { amount = flush(amount) }

  for edit contact in @contacts {
    speed = dot(contact.slip, @amounts)
    contact.heat_j = (contact.impulse * (contact.speed + speed) / 2.0).abs()
    contact.speed = speed
  }
}

fn Drivetrain.twist(edit self, shaft: Shaft, torque: F64) {
  add_multiple(edit @amounts, torque * step_seconds, @shafts[shaft])
}

// Finds the friction at each contact: what stops its slip, or else all that it can pass. This is
// projected Gauss-Seidel, starting from the previous step's answer.
fn Drivetrain.rub(edit self) {
  for edit contact in @contacts {
    contact.impulse = contact.impulse.clamp(-contact.limit, contact.limit)
    add_multiple(edit @amounts, contact.impulse, contact.slip)
  }

  for _ in 0..max_sweeps {
    var largest_change = 0.0
    for edit contact in @contacts {
      if contact.limit == 0.0 or contact.mobility == 0.0 { continue }
      to_stop = contact.impulse - dot(contact.slip, @amounts) / contact.mobility
      impulse = flush(to_stop.clamp(-contact.limit, contact.limit))
      add_multiple(edit @amounts, impulse - contact.impulse, contact.slip)
      largest_change = max(largest_change, (impulse - contact.impulse).abs() * contact.mobility)
      contact.impulse = impulse
    }

    if largest_change < slip_tolerance { break }
  }
}

// Motion dies away exponentially, and would end in subnormal floats, which are ten times slower.
fn flush(value: F64) -> F64 {
  if value.abs() < 1e-30 { 0.0 } else { value }
}

fn dot(a: [F64], b: [F64]) -> F64 {
  var total = 0.0
  for i, weight in a { total += weight * b[i] }
  total
}

fn add_multiple(edit totals: [F64], factor: F64, addends: [F64]) {
  for i, edit total in totals { total += factor * addends[i] }
}

// The dynamics of the shafts, in SI units apart from speeds in rpm at the module's edge.
//
// The motor drives the input through a fluid coupling, so the input runs below the motor's speed
// while it's loaded, and races up toward it when the gearbox lets go. The output carries a flywheel
// and a brake, which is the load.
//
// The state isn't the shafts' speeds, but how much there is of each of the gear sets' free motions.
// So no step can break a gear mesh. Those motions are scaled to have unit inertia and to be
// independent, which makes an impulse on a shaft just a multiple of that shaft's row.
import math { tau }
import ./gearbox { ClutchId, Gearbox }
import ./kinematics { Motion, Shaft, input, output }

const step_seconds = 0.001
const radians_per_second_per_rpm = tau / 60.0

const input_inertia = 0.1
const flywheel_inertia = 4.0
const inner_shaft_inertia = 0.02

const coupling_nm_per_rpm = 0.25
const oil_drag_nm_per_rpm = 0.0004  // on every shaft
const bearing_drag_nm = 5.0         // on the output, so that it comes to a full stop

// A slip below this, in radians a second, is rounding error. It has to be tiny, since the gears
// between a clutch and the input can multiply it by thousands.
const slip_tolerance = 1e-8

// If the stuck contacts already stop another, rounding still leaves it a trace of mobility, and
// dividing by that would give a huge impulse. A mobility is a square, so that trace is about 1e-32
// of what the contact has when it's free. This allows a margin, but has to stay tiny, since a
// contact that's closely geared to the stuck ones really does have very little.
const least_mobility_share = 1e-26

// A step takes a round for each contact that sticks. This only stops rounding errors from making
// contacts stick and break loose in turn for ever.
const max_rounds = 100

// A speed in radians a second, as the weight that it gives to each free motion.
type Row = List<F64>

pub type Drivetrain {
  shafts: List<Row>,        // indexed by Shaft
  contacts: List<Contact>,  // the clutches by ClutchId, and then the load's brake
  amounts: List<F64>,       // how much there is of each free motion
  stuck: List<Stuck> = [],  // no more contacts than it takes to stop all those that aren't slipping
}

// Two surfaces that rub.
type Contact {
  slip: Row,
  impulse: F64 = 0.0,  // what friction passed in the latest step
  limit: F64 = 0.0,    // the most that it could have passed
  speed: F64 = 0.0,    // the slip after that step
  heat_j: F64 = 0.0,   // the work that friction did in that step
}

// A contact that isn't slipping, by its index in `contacts`.
type Stuck {
  id: Int,
  own_slip: Row,  // the part of its slip that's independent of those before it in `stuck`
  mobility: F64,  // how much a unit of its impulse changes that part
}

pub fn Drivetrain.new(box: Gearbox) -> Drivetrain {
  motions = orthonormal(box.freedom([]).motions)
  shafts: List<Row> = List.filled_by(box.shafts.size, shaft => motions.map(motion => motion[shaft]))
  var contacts = box.clutches.map(clutch => Contact(shafts[clutch.from], shafts[clutch.to]))
  contacts.push(Contact(shafts[output], shafts[kinematics.case]))
  Drivetrain { shafts, contacts, amounts: List.filled(motions.size, 0.0) }
}

fn Contact.new(from: Row, to: Row) -> Contact {
  Contact { slip: List.filled_by(from.size, i => from[i] - to[i]) }
}

// Returns all the impulse that it can pass, in the direction that opposes this slip.
fn Contact.full_impulse(self, speed: F64) -> F64 {
  if speed > 0.0 { -@limit } else { @limit }
}

// This is the Gram-Schmidt process, weighted by inertia.
fn orthonormal(motions: [Motion]) -> List<List<F64>> {
  var done = List<List<F64>>()
  for motion in motions {
    var speeds = motion.map(speed => F64(speed))
    for earlier in done {
      add_multiple(edit speeds, -shared_inertia(speeds, earlier), earlier)
    }

    scale = shared_inertia(speeds, speeds).sqrt()
    done.push(speeds.map(speed => speed / scale))
  }

  done
}

fn shared_inertia(a: [F64], b: [F64]) -> F64 {
  var total = 0.0
  for shaft, speed in a { total += inertia(shaft) * speed * b[shaft] }
  total
}

fn inertia(shaft: Shaft) -> F64 {
  if shaft == input {
    input_inertia
  } else if shaft == output {
    flywheel_inertia
  } else {
    inner_shaft_inertia
  }
}

pub fn Drivetrain.rpm(self, shaft: Shaft) -> F64 {
  dot(@shafts[shaft], @amounts) / radians_per_second_per_rpm
}

// Returns the heat that a clutch made in the latest step, in joules.
pub fn Drivetrain.heat_j(self, id: ClutchId) -> F64 { @contacts[id].heat_j }

// Advances a millisecond. `capacities` has the torque that each clutch can pass.
pub fn Drivetrain.step(edit self, motor_rpm: F64, load_nm: F64, capacities: [F64]) {
  for id, capacity in capacities { @contacts[id].limit = capacity * step_seconds }
  @contacts[capacities.size].limit = (load_nm + bearing_drag_nm) * step_seconds

  drive = coupling_nm_per_rpm * (motor_rpm - @rpm(input))
  for shaft in 0..@shafts.size { @twist(shaft, -oil_drag_nm_per_rpm * @rpm(shaft)) }
  @twist(input, drive)
  @rub()
  for edit amount in @amounts { amount = flush(amount) }

  for edit contact in @contacts {
    speed = dot(contact.slip, @amounts)
    contact.heat_j = (contact.impulse * (contact.speed + speed) / 2.0).abs()
    contact.speed = speed
  }
}

fn Drivetrain.twist(edit self, shaft: Shaft, torque: F64) {
  add_multiple(edit @amounts, torque * step_seconds, @shafts[shaft])
}

// Finds the friction at each contact: what stops its slip, or else all that it can pass. This is an
// active-set method, starting from the previous step's answer. The stuck contacts are solved for
// together, since correcting one at a time takes thousands of passes where they're closely geared.
fn Drivetrain.rub(edit self) {
  for edit contact in @contacts {
    contact.impulse = if contact.speed.abs() > slip_tolerance {
      contact.full_impulse(contact.speed)
    } else {
      flush(contact.impulse.clamp(-contact.limit, contact.limit))
    }

    add_multiple(edit @amounts, contact.impulse, contact.slip)
  }

  for _ in 0..max_rounds {
    while @hold_stuck() is some(at) { @break_loose(at) }
    @stuck.push(@next_to_stick() else return)
  }
}

// Changes the stuck contacts' impulses toward those that stop them. If one reaches its limit on the
// way, this goes no further, and returns its position in `stuck`.
fn Drivetrain.hold_stuck(edit self) -> Int? {
  changes = @stopping_impulses()
  var share = 1.0, weakest: Int? = none
  for at, change in changes {
    contact = @contacts[@stuck[at].id]
    if (contact.impulse + change).abs() <= contact.limit { continue }
    room = (contact.full_impulse(-change) - contact.impulse) / change
    if room <= share { (share, weakest) = (room, at) }
  }

  for at, change in changes {
    edit contact = @contacts[@stuck[at].id]
    impulse = if at == weakest {
      contact.full_impulse(-change)
    } else {
      (contact.impulse + share * change).clamp(-contact.limit, contact.limit)
    }

    add_multiple(edit @amounts, impulse - contact.impulse, contact.slip)
    contact.impulse = impulse
  }

  weakest
}

// Returns the further impulse that each stuck contact would need for all of them to stop. It works
// from the last, because an earlier one's impulse doesn't change a later one's own slip.
fn Drivetrain.stopping_impulses(self) -> List<F64> {
  var amounts = copy @amounts, impulses = List.filled(@stuck.size, 0.0)
  for at, stuck in reverse @stuck {
    impulses[at] = -dot(stuck.own_slip, amounts) / stuck.mobility
    add_multiple(edit amounts, impulses[at], @contacts[stuck.id].slip)
  }

  impulses
}

fn Drivetrain.break_loose(edit self, at: Int) {
  later = @stuck.split_off(at + 1)
  @stuck.truncate(at)
  for stuck in later {
    if @as_stuck(stuck.id) is some(renewed) { @stuck.push(renewed) }
  }
}

// Finds a contact that's slipping, and isn't yet doing all that it can to stop.
fn Drivetrain.next_to_stick(self) -> Stuck? {
  for id, contact in @contacts {
    if contact.limit == 0.0 { continue }
    speed = dot(contact.slip, @amounts)
    if speed.abs() <= slip_tolerance or contact.impulse == contact.full_impulse(speed) { continue }
    if @as_stuck(id) is some(stuck) { return stuck }
  }

  none
}

// Returns none if the contacts that are stuck already leave this one no way to slip.
fn Drivetrain.as_stuck(self, id: Int) -> Stuck? {
  slip = @contacts[id].slip
  var own_slip = copy slip

  // The second pass takes out the first one's rounding errors.
  for _ in 0..2 {
    for earlier in @stuck {
      overlap = dot(own_slip, earlier.own_slip) / earlier.mobility
      add_multiple(edit own_slip, -overlap, earlier.own_slip)
    }
  }

  mobility = dot(own_slip, own_slip)
  can_slip = mobility > least_mobility_share * dot(slip, slip)
  if can_slip { Stuck { id, own_slip, mobility } } else { none }
}

// What dies away exponentially would end in subnormal floats, which are ten times slower.
pub fn flush(value: F64) -> F64 {
  if value.abs() < 1e-30 { 0.0 } else { value }
}

fn dot(a: [F64], b: [F64]) -> F64 {
  var total = 0.0
  for i, weight in a { total += weight * b[i] }
  total
}

fn add_multiple(edit totals: [F64], factor: F64, addends: [F64]) {
  for i, edit total in totals { total += factor * addends[i] }
}

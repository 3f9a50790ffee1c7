// Chooses a test's steps, a round at a time. It's given the description, the controls and the
// diagnosis, and never the stand, so it can't see the real wear.
import ./controls { Controls, LoadNm, MotorRpm, OilC, Terms, max_load_nm, max_motor_rpm }
import ./diagnosis { Diagnosis }
import ./gearbox { ClutchId, Gearbox, max_rating }
import ./monitor { holding_rpm }
import ./preparation
import ./probe { Probe }
import ./rehearsal { Model, Step, max_test_ms, total_ms }

// The speeds and loads to try, as far as the caller's limits allow. A load holds the output still,
// and stops it afterward.
const efforts: List<(MotorRpm, LoadNm)> = [
  (40, max_load_nm),  // This settles most gearboxes.
  // A weak clutch needs less to work against.
  (25, 0),
  (22, 0),
  (21, 0),
  // Inner shafts that are geared far up hold the input back, so it takes more to make it slip.
  (160, max_load_nm),
  (640, max_load_nm),
  (2560, max_load_nm),
  (max_motor_rpm, max_load_nm),
]

// A chart can have hundreds of gears, and each probe takes time to work out, even if it's no use.
const gears_per_clutch = 3

pub type Round =
  | steps(List<Step>)  // These take the stand from rest to rest.
  | dropped_probe      // Finding that a probe is no use takes time too, so it counts as a round.
  | finished           // There's no more to learn.

pub type Planner {
  pub readonly terms: Terms,
  probes: List<Probe>,  // those that may still tell something, in the order that they're tried
  pub readonly spent_ms: Int = 0,
}
  claim @spent_ms <= max_test_ms

pub fn Planner.new(box: Gearbox, possible: [Model], terms: Terms) -> Planner {
  gears = box.chart().map(gear => gear.clutches)
  last_resorts = preparation.last_resorts(gears, possible, terms.setup.oil_c)
  var probes = List<Probe>()
  for (rpm, nm) in efforts {
    (motor_rpm, load_nm) = (min(rpm, terms.limits.motor_rpm), min(nm, terms.limits.load_nm))

    // Even a stalled gear wouldn't count as slipping.
    if F64(motor_rpm) <= holding_rpm { continue }
    for clutch in 0..box.clutches.size {
      for gear in best_gears(box, gears, last_resorts, clutch) {
        probes.push_unique(Probe { clutch, gear, motor_rpm, load_nm })
      }
    }
  }

  Planner { terms, probes: probes.sorted_by(probe => last_resorts.has(probe.gear)) }
}

// A weak clutch would hide the one that's tested, so this prefers gears whose others are strong.
// Any last resort comes after the rest.
fn best_gears(
  box: Gearbox,
  gears: [List<ClutchId>],
  last_resorts: [List<ClutchId>],
  clutch: ClutchId,
) -> List<List<ClutchId>> {
  ranked = gears.filter(gear => gear.has(clutch)).sorted_by(gear => {
    ratings = gear.filter(id => id != clutch).map(id => box.clutches[id].rating)
    (last_resorts.has(gear), -(ratings.min() else max_rating))
  })

  ranked.first_items(gears_per_clutch)
}

// A probe is repeated for as long as it's useful and safe, and then it's dropped.
pub fn Planner.next_round(
  edit self,
  box: Gearbox,
  evidence: Diagnosis,
  settings: Controls,
) -> Round {
  claim @terms == old @terms
  claim @spent_ms == old @spent_ms + if result is :steps(steps) { total_ms(steps) } else { 0 }
  claim if result is :steps(steps) {
    every candidate in evidence.candidates {
      model = Model { condition: candidate.condition, settings, state: candidate.state.value }
      if model.is_at_rest() { model.allows(box, @terms, steps) }
    }
  }

  if evidence.candidates.size == 1 { return :finished }

  next = @probes.first() else return :finished
  possible = rehearsal.models(evidence, settings)
  if not evidence.grades(next.clutch).is_empty()
      and propose(next, box, possible, @terms.setup.oil_c) is some(steps) {
    end_ms = @spent_ms + steps.sum(step => step.duration_ms())
    if end_ms <= max_test_ms and rehearsal.is_safe(box, possible, @terms, steps) {
      @spent_ms = end_ms
      return :steps(steps)
    }
  }

  _ = @probes.remove(0)
  :dropped_probe
}

// Returns a wait if the stand isn't ready for the probe, and otherwise its stall test.
fn propose(next: Probe, box: Gearbox, possible: [Model], callers_c: OilC) -> List<Step>? {
  match preparation.prepare(box, possible, next.gear, next.load_nm, callers_c) {
    :wait(steps) => steps
    :ready(round) => next.stall_test(box, round, callers_c)
  }
}

// Chooses a test's steps, a round at a time. It's given the description, the controls and the
// diagnosis, and never the stand, so it can't see the real wear.
import ./controls { Controls, Limits }
import ./diagnosis { Diagnosis }
import ./gearbox { ClutchId, Gearbox }
import ./probe { Probe }
import ./rehearsal { Step, duration_ms }

const max_test_ms = 600_000

// This is twice the speed at which a gear that's stalled counts as slipping.
const stall_rpm = 40

pub type Planner {
  pub readonly limits: Limits,
  probes: List<Probe>,  // those that may still tell something, in the order that they're tried
  pub readonly spent_ms: Int = 0,
}

pub fn Planner.new(box: Gearbox, limits: Limits) -> Planner {
  gears = box.chart()
  var probes = List<Probe>()
  for id in 0..box.clutches.size {
    gear = gears.first_where(gear => gear.clutches.has(id)) else continue
    probes.push(Probe {
      clutch: id,
      gear: gear.clutches,
      motor_rpm: min(stall_rpm, limits.motor_rpm),
    })
  }

  Planner { limits, probes }
}

// Returns steps that take the stand from rest to rest, or none when there's no more to learn.
pub fn Planner.next_round(
  edit self,
  box: Gearbox,
  evidence: Diagnosis,
  settings: Controls,
) -> List<Step>? {
  while @probes.first() is some(next) and evidence.candidates.size > 1 {
    if propose(next, box, evidence, settings, @limits) is some(steps)
        and duration_ms(steps) <= max_test_ms - @spent_ms
        and rehearsal.is_safe(box, rehearsal.models(evidence, settings), @limits, steps) {
      @spent_ms += duration_ms(steps)
      return steps
    }

    _ = @probes.remove(0)
  }

  none
}

fn propose(
  next: Probe,
  box: Gearbox,
  evidence: Diagnosis,
  settings: Controls,
  limits: Limits,
) -> List<Step>? {
  if evidence.grades(next.clutch).is_empty() { return none }

  // The full load does most to hold the output still, and to stop it afterward.
  loaded = Controls { ..settings, load_nm: limits.load_nm }
  steps = try next.steps(box, rehearsal.models(evidence, loaded))
  if settings == loaded { steps } else { [:load(limits.load_nm)] + steps }
}

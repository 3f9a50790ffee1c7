// Works out the steps that test one clutch. It only proposes them, and `rehearsal` decides.
//
// A probe is a stall test. The motor turns just fast enough for a slip to be reported, and a gear
// is selected with one clutch held back, so it slips. Then that clutch gets full pressure. The more
// worn it is, the longer it takes to stop the slip. So a short run at the right moment slips with
// some wears and not with others. At such a low speed, it makes hardly any heat.
import ./controls { Kpa, LoadNm, MotorRpm, OilC, max_kpa, standard_oil_c }
import ./diagnosis { Symptoms, symptoms }
import ./gearbox { ClutchId, Gearbox }
import ./pack { cooled_c, fill_factor }
import ./rehearsal { Model, Step, max_test_ms }
import ./rig { Rig, RunMs, max_run_ms }
import ./wear { Condition }

// A slip is only reported after a second. At this pressure, a clutch takes nearly three to fill at
// 80 °C. Using most of that time lets a heavy gear train come up to speed.
const held_back_kpa = 1
const longest_held_back_ms = 2500

// At full pressure, each grade of wear fills at least 20 ms later than the one before, in any oil.
const glance_ms = 10
const longest_watch_ms = 2000

// This is long enough for a clutch to drain from full pressure, and for its piston to return.
const pause_ms = 1000

// Shafts can still be spinning while the output is at rest. Below this, it's easy to stop them.
const idle_rpm = 100.0

// In hot oil, a clutch that isn't overheated only has to come this near the oil.
const near_oil_c = 10.0

pub data Probe { clutch: ClutchId, gear: List<ClutchId>, motor_rpm: MotorRpm, load_nm: LoadNm }

// Returns steps that end at rest, and rule out some of the models whichever is the real one, or a
// wait if the stand isn't ready for those. Returns none if this probe can't tell the models apart.
pub fn Probe.steps(self, box: Gearbox, possible: [Model], callers_c: OilC) -> List<Step>? {
  // The real stand is at rest, so there's no need to wait for a model that isn't.
  resting = possible.filter(model => model.is_at_rest()).map(model => model.condition)
  var draft = Draft { models: possible }
  if possible.any(model => model.settings.load_nm != @load_nm) { draft.set(:load(@load_nm)) }

  needs_cooler_oil = draft.models_of(resting).any(model => model.needs_cooler_oil(@gear, callers_c))
  oil_c = if needs_cooler_oil { standard_oil_c } else { callers_c }
  if possible.any(model => model.settings.oil_c != oil_c) { draft.set(:oil(oil_c)) }
  if @wait_ms(box, draft.models_of(resting), oil_c) is some(ms) { return draft.steps + runs(ms) }

  draft.set(:motor(@motor_rpm))
  draft.set(:pressure(@pressures(box, held_back_kpa)))

  // The stand is stopped after the first run that tells anything, since that may settle it.
  if not differ(draft.run(box, held_back_ms(oil_c))) {
    draft.set(:pressure(@pressures(box, max_kpa)))
    alike_ms = try time_alike(box, draft.models)
    if alike_ms > 0 { _ = draft.run(box, alike_ms) }
    _ = draft.run(box, glance_ms)
  }

  draft.set(:motor(0))
  draft.set(:pressure(List.filled(box.clutches.size, Kpa(0))))
  stop_ms = time_until(box, draft.models_of(resting), max_run_ms, model => model.is_at_rest())
  draft.steps + runs(stop_ms)
}

// Returns the fewest runs that let this much time pass.
fn runs(duration_ms: Int) -> List<Step> {
  var steps = List<Step>()
  for at_ms in 0..duration_ms by max_run_ms {
    steps.push(:run(min(duration_ms - at_ms, max_run_ms)))
  }

  steps
}

// Hot oil fills the clutch sooner, so it can't be held back for as long.
fn held_back_ms(oil_c: OilC) -> RunMs {
  scaled_ms = (F64(longest_held_back_ms) * fill_factor(oil_c)).floor()
  min(scaled_ms.to_int() else panic("a fill takes a finite time"), longest_held_back_ms)
}

// Returns how long to wait before looking again, or none if the probe can start.
fn Probe.wait_ms(self, box: Gearbox, models: [Model], oil_c: OilC) -> Int? {
  // Cooling can take minutes, which would be slow to simulate.
  var cooling_ms = 0.0
  for model in models {
    for id in @gear {
      cooling_ms = max(cooling_ms, model.state.packs[id].time_to_cool_ms(ready_c(oil_c), oil_c))
    }
  }

  if cooling_ms == 0.0 and models.all(model => @is_ready(box, model)) { return none }

  // Like any round, a wait has to end at rest. Against a low load, shafts that are slowing down can
  // set the output turning, and it may coast for longer than one run.
  slowing_ms = time_until(box, models, max_test_ms, model => @is_ready(box, model))
  max(slowing_ms, cooling_ms.ceil().to_int_clamped(0, max_run_ms).round_up(pause_ms))
}

// Returns the temperature to which a clutch has to cool before a probe uses it.
fn ready_c(oil_c: OilC) -> F64 { max(cooled_c, F64(oil_c) + near_oil_c) }

fn Probe.is_ready(self, box: Gearbox, model: Model) -> Bool {
  Rig { packs, train, .. } = model.state
  for shaft in 0..box.shafts.size {
    if train.rpm(shaft).abs() > idle_rpm { return false }
  }

  model.is_at_rest() and @gear.all(id => packs[id].is_empty())
}

fn Probe.pressures(self, box: Gearbox, kpa: Kpa) -> List<Kpa> {
  List.filled_by(box.clutches.size, id => {
    if id == @clutch { kpa } else if @gear.has(ClutchId(id)) { Kpa(max_kpa) } else { Kpa(0) }
  })
}

// The steps so far, and where they'd leave each model.
type Draft { models: List<Model>, steps: List<Step> = [] }

fn Draft.models_of(self, conditions: [Condition]) -> List<Model> {
  @models.filter(model => conditions.has(model.condition))
}

fn Draft.set(edit self, step: Step) {
  for edit model in @models { model.settings = step.applied_to(model.settings) }
  @steps.push(step)
}

fn Draft.run(edit self, box: Gearbox, duration_ms: RunMs) -> List<Symptoms> {
  @steps.push(:run(duration_ms))
  run_all(edit @models, box, duration_ms)
}

fn run_all(edit models: [Model], box: Gearbox, duration_ms: RunMs) -> List<Symptoms> {
  var seen = List<Symptoms>()
  for edit model in models {
    finished = rig.run(model.state, box, model.condition, model.settings, duration_ms)
    seen.push(symptoms(finished.report))
    model.state = finished.rig
  }

  seen
}

fn differ(seen: [Symptoms]) -> Bool { seen.any(other => other != seen[0]) }

// Returns how long the models would all show the same symptoms, or none if they go on doing so.
fn time_alike(box: Gearbox, take models: List<Model>) -> Int? {
  for elapsed_ms in 0..longest_watch_ms by glance_ms {
    seen = run_all(edit models, box, glance_ms)
    if differ(seen) { return elapsed_ms }
    if not seen[0].has_slipped { break }
  }

  none
}

// Returns how long it would be until every model is done, or else `longest_ms`.
fn time_until(
  box: Gearbox,
  take models: List<Model>,
  longest_ms: Int,
  is_done: fn(Model) -> Bool,
) -> Int {
  for elapsed_ms in pause_ms..longest_ms by pause_ms {
    _ = run_all(edit models, box, pause_ms)
    if models.all(is_done) { return elapsed_ms }
  }

  longest_ms
}

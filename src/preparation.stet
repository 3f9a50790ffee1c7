// Decides when a test waits, and what it does with the load and the oil.
//
// A gearbox is only tried in the caller's oil. But in oil above 80 °C, an overheated clutch would
// cool slowly, or never. So the gears that need such a clutch are a last resort. If it comes to one
// of them, the oil is turned down to 80 °C for the wait, and put back before the gear is tried.
import ./controls { Controls, LoadNm, OilC, Setup, standard_oil_c }
import ./draft { Draft, pause_ms }
import ./gearbox { ClutchId, Gearbox }
import ./pack { cooled_c }
import ./rehearsal { Model, Step, max_test_ms }
import ./rig { Rig, max_run_ms }

// Shafts can still be spinning while the output is at rest. Below this, it's easy to stop them.
const idle_rpm = 100.0

// In hot oil, a clutch that isn't overheated only has to come this near the oil.
const near_oil_c = 10.0

pub type Preparation =
  | ready(Draft)      // The draft has set the load and the caller's oil, and the probe can go on.
  | wait(List<Step>)  // This is a whole round, after which the stand is looked at again.

// Whether the oil has to be turned down before this gear can be used, in any of the models.
fn needs_cooler_oil(gear: [ClutchId], models: [Model], callers_c: OilC) -> Bool {
  callers_c > standard_oil_c
    and models.any(model => gear.any(id => model.state.packs[id].is_overheated))
}

// Returns the gears that are only to be tried if the others leave something unsettled.
pub fn last_resorts(
  gears: [List<ClutchId>],
  possible: [Model],
  callers_c: OilC,
) -> List<List<ClutchId>> {
  gears.filter(gear => needs_cooler_oil(gear, possible, callers_c))
}

// Gets the stand ready to try this gear against this load.
pub fn prepare(
  box: Gearbox,
  possible: [Model],
  gear: [ClutchId],
  load_nm: LoadNm,
  callers_c: OilC,
) -> Preparation {
  var round = Draft(possible)
  is_turned_down = needs_cooler_oil(gear, round.awaited_models(), callers_c)
  oil_c = if is_turned_down { standard_oil_c } else { callers_c }
  round.set(:load(load_nm))
  round.set(:oil(oil_c))

  // An overheated clutch always has some cooling to do, so lowered oil always means a wait.
  ms = wait_ms(box, round, gear, oil_c) else return :ready(round)
  :wait(round.ending_with_wait(ms))
}

// Returns the next step that puts back what the caller had set, or none once it's all back.
pub fn next_to_put_back(settings: Controls, setup: Setup) -> Step? {
  if settings.oil_c != setup.oil_c { return :oil(setup.oil_c) }
  if settings.load_nm != setup.load_nm { return :load(setup.load_nm) }
  none
}

// Returns how long to wait before looking again, or none if the gear can be tried now.
fn wait_ms(box: Gearbox, round: Draft, gear: [ClutchId], oil_c: OilC) -> Int? {
  models = round.awaited_models()
  cooling_ms = time_to_cool_ms(models, gear, oil_c)
  if cooling_ms == 0.0 and models.all(model => is_ready(box, model, gear)) { return none }

  // Like any round, a wait has to end at rest. Against a low load, shafts that are slowing down can
  // set the output turning, and it may coast for longer than one run.
  slowing_ms = round.time_until(box, max_test_ms, model => is_ready(box, model, gear))
  max(slowing_ms, cooling_ms.ceil().to_int_clamped(0, max_run_ms).round_up(pause_ms))
}

// Returns how long it takes until the gear's clutches are cool enough to use. That can be minutes,
// which would be slow to simulate.
fn time_to_cool_ms(models: [Model], gear: [ClutchId], oil_c: OilC) -> F64 {
  goal_c = max(cooled_c, F64(oil_c) + near_oil_c)
  var longest_ms = 0.0
  for model in models {
    for id in gear {
      longest_ms = max(longest_ms, model.state.packs[id].time_to_cool_ms(goal_c, oil_c))
    }
  }

  longest_ms
}

// Whether the model is at rest, its shafts have slowed, and the gear's pistons have returned.
fn is_ready(box: Gearbox, model: Model, gear: [ClutchId]) -> Bool {
  Rig { packs, train, .. } = model.state
  for shaft in 0..box.shafts.size {
    if train.rpm(shaft).abs() > idle_rpm { return false }
  }

  model.is_at_rest() and gear.all(id => packs[id].is_empty())
}

// A round of steps as it's being worked out, and where they'd leave each gearbox that still fits.
import ./diagnosis { Symptoms, symptoms }
import ./gearbox { Gearbox }
import ./rehearsal { Model, Step }
import ./rig { RunMs, max_run_ms }
import ./wear { Condition }

// This is long enough for a clutch to drain from full pressure, and for its piston to return.
pub const pause_ms = 1000

pub type Draft {
  pub readonly models: List<Model>,
  resting: List<Condition>,  // those whose models were at rest when the round began
  steps: List<Step> = [],
}

pub fn Draft.new(possible: [Model]) -> Draft {
  resting = possible.filter(model => model.is_at_rest()).map(model => model.condition)
  Draft { models: possible, resting }
}

// The real stand begins each round at rest, so there's no need to wait for a model that didn't.
pub fn Draft.awaited_models(self) -> List<Model> {
  @models.filter(model => @resting.has(model.condition))
}

// Adds a step that sets a control, unless it's set that way already.
pub fn Draft.set(edit self, step: Step) {
  if @models.all(model => step.applied_to(model.settings) == model.settings) { return }
  for edit model in @models { model.settings = step.applied_to(model.settings) }
  @steps.push(step)
}

// Adds a run, and returns what each model shows in it.
pub fn Draft.run(edit self, box: Gearbox, duration_ms: RunMs) -> List<Symptoms> {
  @steps.push(:run(duration_ms))
  run_all(edit @models, box, duration_ms)
}

// Returns the round's steps, which end with the fewest runs that let this much time pass.
pub fn Draft.ending_with_wait(self, duration_ms: Int) -> List<Step> {
  var steps = copy @steps
  for at_ms in 0..duration_ms by max_run_ms {
    steps.push(:run(min(duration_ms - at_ms, max_run_ms)))
  }

  steps
}

// Returns how long it would be until every awaited model is done, or else `longest_ms`.
pub fn Draft.time_until(self, box: Gearbox, longest_ms: Int, is_done: fn(Model) -> Bool) -> Int {
  var models = @awaited_models()
  for elapsed_ms in pause_ms..longest_ms by pause_ms {
    _ = run_all(edit models, box, pause_ms)
    if models.all(is_done) { return elapsed_ms }
  }

  longest_ms
}

pub fn run_all(edit models: [Model], box: Gearbox, duration_ms: RunMs) -> List<Symptoms> {
  var seen = List<Symptoms>()
  for edit model in models {
    finished = rig.run(model.state, box, model.condition, model.settings, duration_ms)
    seen.push(symptoms(finished.report))
    model.state = finished.rig
  }

  seen
}

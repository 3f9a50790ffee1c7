// Decides whether a test may take some steps, by trying them on every gearbox that could be the one
// on the stand. It isn't told which one that is.
import ./controls { Controls, Kpa, LoadNm, MotorRpm, OilC, Terms, standard_oil_c }
import ./diagnosis { Diagnosis }
import ./gearbox { Gearbox }
import ./interlocks
import ./rig { Rig, RunMs }
import ./wear { Condition }

pub const max_test_ms = 600_000

// An ordinary command. `pressure` has a pressure for every clutch.
pub type Step = motor(MotorRpm) | load(LoadNm) | oil(OilC) | pressure(List<Kpa>) | run(RunMs)

pub fn Step.applied_to(self, take settings: Controls) -> Controls {
  match self {
    :motor(motor_rpm) => Controls { ..settings, motor_rpm }
    :load(load_nm) => Controls { ..settings, load_nm }
    :oil(oil_c) => Controls { ..settings, oil_c }
    :pressure(pressures) => Controls { ..settings, pressures }
    :run(_) => settings
  }
}

pub fn Step.duration_ms(self) -> Int {
  if self is :run(ms) { ms } else { 0 }
}

pub spec fn total_ms(steps: [Step]) -> Int { steps.sum(step => step.duration_ms()) }

// The stand as it would be if its gearbox were in this condition.
pub data Model { condition: Condition, settings: Controls, state: Rig }

// Returns a model for each condition that fits the diagnosis.
pub fn models(evidence: Diagnosis, settings: Controls) -> List<Model> {
  evidence.candidates.map(candidate => {
    Model { condition: candidate.condition, settings, state: candidate.state.value }
  })
}

pub fn Model.is_at_rest(self) -> Bool { @state.is_at_rest(@settings) }

// The gearbox is only tried in the caller's oil, but hot oil may be turned down in between.
fn is_oil_allowed(settings: Controls, callers_c: OilC) -> Bool {
  settings.oil_c == callers_c
    or (settings.oil_c < callers_c and callers_c > standard_oil_c and settings.is_idle())
}

// Returns none if the step would be refused, go beyond the limits or overheat a clutch.
pub fn Model.after(take self, box: Gearbox, terms: Terms, step: Step) -> Model? {
  if step is :pressure(pressures)
      and interlocks.refusal(box, @settings, @state, pressures) is not none {
    return none
  }

  settings = step.applied_to(@settings)
  if not is_oil_allowed(settings, terms.setup.oil_c) { return none }
  :run(ms) = step else return Model { ..self, settings }
  limits = terms.limits
  if @settings.motor_rpm > limits.motor_rpm or @settings.load_nm > limits.load_nm { return none }
  finished = rig.run(@state, box, @condition, @settings, ms)
  if finished.report.has_overheated() { none } else { Model { ..self, state: finished.rig } }
}

// Whether every step can be taken in turn, and the last leaves the model at rest.
pub spec fn Model.allows(self, box: Gearbox, terms: Terms, steps: [Step]) -> Bool {
  first = steps.first() else return @is_at_rest()
  @after(box, terms, first) is some(next) and next.allows(box, terms, steps[1..])
}

fn Model.comes_through(self, box: Gearbox, terms: Terms, steps: [Step]) -> Bool {
  claim if result { @allows(box, terms, steps) }

  var model = self
  for at, step in steps {
    invariant if model.allows(box, terms, steps[at..]) { @allows(box, terms, steps) }

    model = model.after(box, terms, step) else return false
  }

  model.is_at_rest()
}

// Whether the steps take the stand from rest to rest with no harm, whatever its wear. A model that
// isn't at rest to begin with can't be the real one, so what happens to it doesn't matter.
pub fn is_safe(box: Gearbox, possible: [Model], terms: Terms, steps: [Step]) -> Bool {
  claim every model in possible {
    if result and model.is_at_rest() { model.allows(box, terms, steps) }
  }

  possible.all(model => not model.is_at_rest() or model.comes_through(box, terms, steps))
}

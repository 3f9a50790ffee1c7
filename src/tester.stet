// A test in progress. It carries out the planner's steps on the stand, and keeps their record.
import ./controls { Controls, Limits, OilC, Setup, Terms }
import ./planner { Planner }
import ./preparation
import ./rehearsal { Model, Step, total_ms }
import ./replies
import ./stand { Stand }

// The one reason for which a test is refused.
pub data NotAtRest {}

NotAtRest is Shown {
  fn text(self) -> Text {
    "running: a test needs the motor at 0, the output stopped and every clutch drained"
  }
}

pub type Tester {
  pub readonly bench: Stand,
  pub readonly plan: Planner,
  pub readonly record: Text = "",
  pub readonly is_finished: Bool = false,
  pub readonly start: ProofOnly<Stand>,
}
  claim @bench.is_at_rest() and is_unharmed(@bench, @start, @plan.terms)
  claim run_ms(@bench) == run_ms(@start) + @plan.spent_ms
  claim is_record(@record)
  claim is_set_up(@start.controls, @plan.terms.setup)
  claim if @is_finished { is_set_up(@bench.controls, @plan.terms.setup) }

spec fn is_set_up(settings: Controls, setup: Setup) -> Bool {
  settings.load_nm == setup.load_nm and settings.oil_c == setup.oil_c
}

// Whether this is the same gearbox with the same diagnosis going on, and since `before` every run
// has kept to the limits, and no clutch has become overheated, even for a moment.
pub spec fn is_unharmed(after: Stand, before: Stand, terms: Terms) -> Bool {
  identical(after.box, before.box)
    and after.condition == before.condition
    and respects_oil(after.controls, terms.setup.oil_c)
    and identical(after.evidence.start, before.evidence.start)
    and before.evidence.runs.is_prefix_of(after.evidence.runs)
    and (every at in before.evidence.runs.size..after.evidence.runs.size {
      settings = after.evidence.runs[at].settings
      settings.motor_rpm <= terms.limits.motor_rpm
        and settings.load_nm <= terms.limits.load_nm
        and respects_oil(settings, terms.setup.oil_c)
    })
    and every id, pack in after.state.packs {
      pack.overheatings == before.state.packs[id].overheatings
        and if pack.is_overheated { before.state.packs[id].is_overheated }
    }
}

// The oil is never above the caller's. It's only lower if theirs is above 80 °C, and then the motor
// is off and no clutch is applied.
spec fn respects_oil(settings: Controls, callers_c: OilC) -> Bool {
  settings.oil_c <= callers_c
    and if settings.oil_c < callers_c {
      callers_c > 80 and settings.motor_rpm == 0 and every kpa in settings.pressures { kpa == 0 }
    }
}

// The time that has passed since the diagnosis began.
pub spec fn run_ms(bench: Stand) -> Int { bench.evidence.runs.sum(run => Int(run.duration_ms)) }

// A record begins with a step, so it can't be mistaken for a refusal or an error.
pub spec fn is_record(lines: [u8]) -> Bool { lines is [] | ['s', ..] }

spec fn model_of(bench: Stand) -> Model {
  Model { condition: bench.condition, settings: bench.controls, state: bench.state }
}

pub fn Tester.new(take bench: Stand, limits: Limits) -> Tester {
  proved require bench.is_at_rest()
  claim identical(result.start, bench) and result.plan.terms.limits == limits

  setup = Setup { load_nm: bench.controls.load_nm, oil_c: bench.controls.oil_c }
  possible = rehearsal.models(bench.evidence, bench.controls)
  Tester {
    plan: Planner(bench.box, possible, Terms { limits, setup }),
    start: proof_only(bench),
    bench,
  }
}

// Carries out the next round of steps, or else finishes.
pub fn Tester.advance(edit self) {
  require not @is_finished
  claim succeeds  // No step is refused.
  claim identical(@start, old @start) and @plan.terms == old @plan.terms

  match @plan.next_round(@bench.box, @bench.evidence, @bench.controls) {
    :steps(steps) => @record.add(carry_out_round(edit @bench, @plan.terms, steps))
    :dropped_probe => {}
    :finished => @finish()
  }
}

fn Tester.finish(edit self) {
  require not @is_finished

  while preparation.next_to_put_back(@bench.controls, @plan.terms.setup) is some(step) {
    @record.add(carry_out(edit @bench, @plan.terms, step))
  }

  @is_finished = true
}

fn carry_out_round(edit bench: Stand, terms: Terms, steps: [Step]) -> Text {
  proved require model_of(bench).allows(bench.box, terms, steps)
  proved require respects_oil(bench.controls, terms.setup.oil_c)
  claim succeeds and is_record(result)
  claim bench.is_at_rest() and is_unharmed(bench, old bench, terms)
  claim run_ms(bench) == run_ms(old bench) + total_ms(steps)

  var lines = ""
  for at, step in steps {
    // The stand keeps to its rehearsal, so the steps that are left stay safe.
    invariant model_of(bench).allows(bench.box, terms, steps[at..])

    lines.add(carry_out(edit bench, terms, step))
  }

  lines
}

// Returns the step's lines in the record. The stand does just what its model did in the rehearsal.
fn carry_out(edit bench: Stand, terms: Terms, step: Step) -> Text {
  proved require model_of(bench).after(bench.box, terms, step) is not none
  claim identical(some(model_of(bench)), model_of(old bench).after(bench.box, terms, step))
  claim succeeds and is_record(result)
  claim is_unharmed(bench, old bench, terms)
  claim run_ms(bench) == run_ms(old bench) + step.duration_ms()

  heading = replies.step(bench, step)
  match step {
    :motor(rpm) => bench.set_motor(rpm)
    :load(nm) => bench.set_load(nm)
    :oil(oil_c) => bench.set_oil(oil_c)
    :pressure(pressures) => bench.set_pressures(pressures)
    :run(ms) => {
      report = bench.run(ms)
      return heading + replies.run_findings(bench, report)
    }
  }

  heading
}

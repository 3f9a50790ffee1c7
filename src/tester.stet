// A test in progress. It carries out the planner's steps on the stand, and keeps their record.
import ./controls { Limits, LoadNm }
import ./planner { Planner }
import ./rehearsal { Step }
import ./replies
import ./stand { Stand }

pub type Tester {
  pub readonly bench: Stand,
  plan: Planner,
  first_load_nm: LoadNm,
  pub readonly record: Text = "",
  pub readonly is_finished: Bool = false,
}

pub fn Tester.new(take bench: Stand, limits: Limits) -> Tester {
  Tester { plan: Planner(bench.box, limits), first_load_nm: bench.controls.load_nm, bench }
}

// Carries out the next round of steps, or else finishes.
pub fn Tester.advance(edit self) {
  if @plan.next_round(@bench.box, @bench.evidence, @bench.controls) is some(steps) {
    for step in steps { @record.add(carry_out(edit @bench, step)) }
    return
  }

  if @bench.controls.load_nm != @first_load_nm {
    @record.add(carry_out(edit @bench, :load(@first_load_nm)))
  }

  @is_finished = true
}

// Returns the step's lines in the record.
fn carry_out(edit bench: Stand, step: Step) -> Text {
  heading = replies.step(bench, step)
  match step {
    :motor(rpm) => bench.set_motor(rpm)
    :load(nm) => bench.set_load(nm)
    :pressure(pressures) => {
      bench.set_pressures(pressures) catch _ { panic("a step that was rehearsed is refused") }
    }
    :run(duration_ms) => {
      report = bench.run(duration_ms)
      return heading + replies.run_findings(bench, report)
    }
  }

  heading
}

// One caller's session, which turns each line into its reply without using the network.
import ./background { Canceled }
import ./clutch_settings { wanted_pressures }
import ./command { Command, Operation }
import ./controls { Controls, Kpa, Limits, Setup, Terms }
import ./gearbox { Gearbox }
import ./interlocks { Refusal }
import ./replies
import ./rig { RunMs }
import ./stand { Stand }
import ./tester { NotAtRest, Tester }
import ./wear

const shift_ms = 2000

pub type Session = describing(Gearbox) | built(Stand)

type SessionError = not_built | already_built | no_clutches

SessionError is Shown {
  fn text(self) -> Text {
    match self {
      :not_built => "describe a gearbox and build it first"
      :already_built => "the gearbox is already built"
      :no_clutches => "the gearbox has no clutches"
    }
  }
}

pub fn Session.new() -> Session { :describing(Gearbox()) }

// Returns the lines of the reply. Only the last one begins with `ok`, `refused` or `error`. A blank
// line or a comment gets no reply. It uses no port through which callers could share any state.
pub fn Session.answer(edit self, line: Str) -> Text uses Random, tasks {
  // A refused or mistaken command changes nothing.
  claim if result.starts_with("refused") or result.starts_with("error") {
    identical(self, old self)
  }

  // A command is refused only by the interlocks, and the reply gives their reason, or else because
  // it's a test and the stand isn't at rest.
  claim if old self is :built(bench)
      and command.parse(line) returns some(:operate(operation))
      and wanted_pressures(bench, operation) returns pressures
      and bench.refusal(pressures) is some(reason) {
    result == "refused {reason}\n" or result == "error the run was canceled\n"
  } else if old self is :built(bench)
      and command.parse(line) returns some(:test(_))
      and not bench.is_at_rest() {
    result == "refused {NotAtRest {}}\n"
  } else {
    not result.starts_with("refused")
  }

  // What the interlocks allow is done.
  claim if old self is :built(before)
      and command.parse(line) returns some(:operate(operation))
      and operation is :pressure(_) | :shift(_) | :run(_)
      and wanted_pressures(before, operation) returns pressures
      and before.refusal(pressures) is none {
    (replies.is_success(result) and self is :built(after) and after.controls.pressures == pressures)
      or result == "error the run was canceled\n"
  }

  // A stand that's at rest is tested.
  claim if old self is :built(bench)
      and command.parse(line) returns some(:test(_))
      and bench.is_at_rest() {
    replies.is_success(result) or result == "error the run was canceled\n"
  }

  // Only a run or a test moves the stand on or adds to the diagnosis, and only `wear` starts that
  // again.
  claim if old self is :built(before) {
    if command.parse(line) returns some(:operate(operation)) and replies.is_success(result) {
      self is :built(after) and is_carried_out(operation, before, after)
    } else if command.parse(line) returns some(:test(limits)) and replies.is_success(result) {
      self is :built(after)
        and is_tested(before, after, limits)
        and result.ends_with(replies.suspects(after.box, after.evidence))
    } else {
      identical(self, old self)
    }
  }

  // No clutch becomes overheated, even for a moment, without the reply saying so.
  claim if old self is :built(before) and self is :built(after) {
    reports_overheating(result, before, after)
  }

  // The oil can be set at any time once the gearbox is built.
  claim if old self is :built(_) and command.parse(line) returns some(:operate(:oil(_))) {
    result == replies.ok
  }

  // `ratio` reports the gearing of the clutches that it names.
  claim if command.parse(line) returns some(:ratio(names))
      and (old self).box().find_clutches(names) returns ids {
    result == replies.ratio((old self).box().gearing(ids))
  }

  // `diagnose` reports this stand's diagnosis.
  claim if old self is :built(bench) and command.parse(line) returns some(:operate(:diagnose)) {
    result == replies.suspects(bench.box, bench.evidence)
  }

  {
    @perform(command.parse(line) else return "")
  } catch e {
    match e {
      Refusal(reason) => "refused {reason}\n"
      NotAtRest(reason) => "refused {reason}\n"
      else => "error {e}\n"
    }
  }
}

// What an operation that succeeds does to the stand, and what it leaves alone.
spec fn is_carried_out(operation: Operation, before: Stand, after: Stand) -> Bool {
  motor_rpm = if operation is :motor(rpm) { rpm } else { before.controls.motor_rpm }
  load_nm = if operation is :load(nm) { nm } else { before.controls.load_nm }
  oil_c = if operation is :oil(degrees) { degrees } else { before.controls.oil_c }
  identical(after.box, before.box)
    and after.controls.motor_rpm == motor_rpm
    and after.controls.load_nm == load_nm
    and after.controls.oil_c == oil_c
    and (operation is :pressure(_) | :shift(_)
      or after.controls.pressures == before.controls.pressures)
    and match operation {
      :shift(_) => after.has_run(before, shift_ms)
      :run(duration_ms) => after.has_run(before, duration_ms)
      :wear(name, grade) => after.has_new_diagnosis(before)
        and after.condition is :worn(id, given)
        and after.box.clutches[id].name == name
        and given == grade
      :wear_secretly => after.has_new_diagnosis(before) and after.condition is :worn(_, _)
      :repair => after.has_new_diagnosis(before) and after.condition is :sound
      :motor(_) | :load(_) | :oil(_) | :pressure(_) => after.has_same_history(before)
      :trace | :status | :diagnose | :inspect => identical(after, before)
    }
}

// What a test that succeeds does to the stand, and what it leaves alone.
spec fn is_tested(before: Stand, after: Stand, limits: Limits) -> Bool {
  setup = Setup { load_nm: before.controls.load_nm, oil_c: before.controls.oil_c }
  tester.is_unharmed(after, before, Terms { limits, setup })
    and tester.run_ms(after) - tester.run_ms(before) <= 10 * 60 * 1000
    and after.is_at_rest()
    and after.controls.load_nm == before.controls.load_nm
    and after.controls.oil_c == before.controls.oil_c
}

spec fn reports_overheating(reply: [u8], before: Stand, after: Stand) -> Bool {
  every id, clutch in after.box.clutches {
    if after.state.packs[id].overheatings > before.state.packs[id].overheatings {
      reply.contains("overheated clutch={clutch.name}")
    }
  }
}

fn Session.perform(edit self, request: Command) -> Text {
  claim if fails { identical(self, old self) } else { replies.is_success(result) }
  claim if old self is :built(before)
      and request is :operate(operation)
      and operation is :pressure(_) | :shift(_) | :run(_)
      and wanted_pressures(before, operation) returns pressures
      and before.refusal(pressures) is none {
    (succeeds and self is :built(after) and after.controls.pressures == pressures) or fails Canceled
  }

  match request {
    :gear_set(plan) => {
      :describing(box) = edit self else fail SessionError.already_built
      box.add_gear_set(plan)
      replies.ok
    }
    :clutch(plan) => {
      :describing(box) = edit self else fail SessionError.already_built
      box.add_clutch(plan)
      replies.ok
    }
    :build => {
      :describing(box) = self else fail SessionError.already_built
      self = :built(Stand(copy box))
      replies.ok
    }
    :operate(operation) => {
      :built(bench) = edit self else fail SessionError.not_built
      operate(edit bench, operation)
    }
    :test(limits) => {
      :built(bench) = edit self else fail SessionError.not_built
      run_test(edit bench, limits)
    }
    :ratio(names) => replies.ratio(@box().gearing(@box().find_clutches(names)))
    :chart => replies.chart(@box())
    :help => replies.help(command.usages())
  }
}

fn Session.box(self) -> read Gearbox {
  match self {
    :describing(box) => box
    :built(bench) => bench.box
  }
}

fn operate(edit bench: Stand, operation: Operation) -> Text {
  claim if succeeds {
    is_carried_out(operation, old bench, bench)
      and bench.controls.pressures == wanted_pressures(old bench, operation)
  }

  claim if operation is :pressure(_) | :shift(_) | :run(_)
      and wanted_pressures(old bench, operation) succeeds {
    succeeds or fails Refusal or fails Canceled
  }

  claim if succeeds { reports_overheating(result, old bench, bench) }
  claim if operation is :oil(_) { succeeds and result == replies.ok }
  claim if operation is :diagnose {
    succeeds and result == replies.suspects(bench.box, bench.evidence)
  }

  claim if fails { identical(bench, old bench) } else { replies.is_success(result) }
  claim if wanted_pressures(old bench, operation) returns pressures
      and (old bench).refusal(pressures) is some(reason) {
    (fails Refusal(given) and given == reason) or fails Canceled
  } else {
    never fails Refusal
  }

  match operation {
    :motor(rpm) => bench.set_motor(rpm)
    :load(nm) => bench.set_load(nm)
    :oil(oil_c) => bench.set_oil(oil_c)
    :pressure(_) => {
      bench.set_pressures(wanted_pressures(bench, operation))
      return replies.ratio(bench.gearing())
    }
    :shift(_) => return run(edit bench, wanted_pressures(bench, operation), shift_ms)
    :run(duration_ms) => return run(edit bench, bench.controls.pressures, duration_ms)
    :trace => return replies.trace_of(bench)
    :status => return replies.status(bench)
    :wear(name, grade) => bench.set_condition(:worn(bench.box.find_clutch(name), grade))
    :wear_secretly => {
      faults = wear.faults(bench.box)
      if faults.is_empty() { fail SessionError.no_clutches }
      bench.set_condition(faults[Random.below(faults.size)])
    }
    :repair => bench.set_condition(:sound)
    :diagnose => return replies.suspects(bench.box, bench.evidence)
    :inspect => return replies.inspection(bench)
  }

  replies.ok
}

// Sets the pressures and lets time pass, or else does neither.
fn run(edit bench: Stand, pressures: List<Kpa>, duration_ms: RunMs) -> Text {
  require pressures.size == bench.box.clutches.size
  claim if succeeds {
    bench.has_run(old bench, duration_ms)
      and identical(bench.box, old bench.box)
      and bench.controls == Controls { ..old bench.controls, pressures }
  }

  claim if succeeds { reports_overheating(result, old bench, bench) }
  claim if fails { identical(bench, old bench) } else { replies.is_success(result) }
  claim if (old bench).refusal(pressures) is some(reason) {
    (fails Refusal(given) and given == reason) or fails Canceled
  } else {
    never fails Refusal
  }

  report = background.change(edit bench, next => {
    next.set_pressures(pressures)
    next.run(duration_ms)
  })

  replies.run(bench, report)
}

// It works on a copy, so the stand only changes once the whole test is done.
fn run_test(edit bench: Stand, limits: Limits) -> Text {
  claim if succeeds { is_tested(old bench, bench, limits) }
  claim if succeeds {
    result.ends_with(replies.suspects(bench.box, bench.evidence))
  }

  claim if fails { identical(bench, old bench) } else { replies.is_success(result) }
  claim if (old bench).is_at_rest() { succeeds or fails Canceled } else { fails NotAtRest }

  if not bench.is_at_rest() { fail NotAtRest {} }

  var job = Tester(copy bench, limits)
  while not job.is_finished {
    invariant identical(job.start, bench) and job.plan.terms.limits == limits

    advance_in_background(edit job)
  }

  bench = job.bench
  job.record + replies.test_result(bench)
}

// Each round is handed over by itself, so that other callers' work gets a turn between them.
fn advance_in_background(edit job: Tester) {
  claim succeeds or fails Canceled
  claim if succeeds {
    identical(job.start, old job.start) and job.plan.terms == old job.plan.terms
  }

  background.change(edit job, next => next.advance())
}

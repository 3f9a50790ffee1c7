// One caller's session, which turns each line into its reply without using the network.
import cores
import ./command { Command, Operation, Setting }
import ./controls { Kpa }
import ./gearbox { DescriptionError, Gearbox }
import ./replies
import ./rig { RunMs }
import ./stand { Refusal, Stand }
import ./wear

const shift_ms = 2000

pub type Session = describing(Gearbox) | built(Stand)

type SessionError = not_built | already_built | canceled

SessionError is Shown {
  fn text(self) -> Text {
    match self {
      :not_built => "describe a gearbox and build it first"
      :already_built => "the gearbox is already built"
      :canceled => "the run was canceled"
    }
  }
}

pub fn Session.new() -> Session { :describing(Gearbox()) }

// Returns the lines of the reply. Only the last one begins with `ok`, `refused` or `error`. A blank
// line or a comment gets no reply.
pub fn Session.answer(edit self, line: Str) -> Text {
  {
    @perform(command.parse(line) else return "")
  } catch e {
    if e is Refusal(reason) { "refused {reason}\n" } else { "error {e}\n" }
  }
}

fn Session.perform(edit self, request: Command) -> Text {
  match request {
    :gear_set(plan) => {
      :describing(box) = edit self else fail SessionError.already_built
      box.add_gear_set(plan)
      replies.ok
    }
    :clutch(plan) => {
      :describing(box) = edit self else fail SessionError.already_built
      box.add_clutch(plan)
      replies.ok
    }
    :build => {
      :describing(box) = self else fail SessionError.already_built
      self = :built(Stand(copy box))
      replies.ok
    }
    :operate(operation) => {
      :built(bench) = edit self else fail SessionError.not_built
      operate(edit bench, operation)
    }
    :ratio(names) => replies.ratio(@box().gearing(names.map(name => @box().find_clutch(name))))
    :chart => replies.chart(@box())
    :help => replies.help(command.usages())
  }
}

fn Session.box(self) -> read Gearbox {
  match self {
    :describing(box) => box
    :built(bench) => bench.box
  }
}

fn operate(edit bench: Stand, operation: Operation) -> Text {
  match operation {
    :motor(rpm) => bench.set_motor(rpm)
    :load(nm) => bench.set_load(nm)
    :pressure(settings) => {
      bench.set_pressures(with_settings(bench.box, bench.controls.pressures, settings))
      return replies.ratio(bench.gearing())
    }
    :shift(settings) => {
      released = List.filled(bench.box.clutches.size, Kpa(0))
      pressures = with_settings(bench.box, released, settings)
      return run(edit bench, pressures, shift_ms)
    }
    :run(duration_ms) => return run(edit bench, bench.controls.pressures, duration_ms)
    :trace => return replies.trace_of(bench)
    :status => return replies.status(bench)
    :wear(name, grade) => bench.set_condition(:worn(bench.box.find_clutch(name), grade))
    :wear_secretly => {
      faults = wear.faults(bench.box)
      if faults.is_empty() { fail DescriptionError.no_clutches }
      bench.set_condition(faults[Random.below(faults.size)])
    }
    :repair => bench.set_condition(:sound)
    :diagnose => return replies.suspects(bench.box, bench.evidence)
    :inspect => return replies.inspection(bench)
  }

  replies.ok
}

// A long run takes seconds, so it's done on another thread, while other callers are served. It
// works on a copy, so the stand only changes if all of it is done.
fn run(edit bench: Stand, pressures: List<Kpa>, duration_ms: RunMs) -> Text {
  finished = cores.compute(() => {
    var next = copy bench
    next.set_pressures(pressures)
    report = next.run(duration_ms)
    (next, report)
  })

  (next, report) = finished else fail SessionError.canceled
  bench = next
  replies.run(bench, report)
}

fn with_settings(box: Gearbox, take pressures: List<Kpa>, settings: [Setting]) -> List<Kpa> {
  for at, setting in settings {
    id = box.find_clutch(setting.clutch)
    if settings[..at].any(earlier => earlier.clutch == setting.clutch) {
      fail DescriptionError.repeated_clutch(setting.clutch)
    }

    pressures[id] = setting.kpa
  }

  pressures
}

// A gearbox on the stand. Every change of pressure goes through the interlocks here.
import ./controls { Controls, Kpa, LoadNm, MotorRpm, OilC, applied }
import ./diagnosis { Diagnosis, Observation, replay, symptoms }
import ./gearbox { Gearbox }
import ./interlocks { Refusal }
import ./kinematics { Gearing, input, output }
import ./rig { Report, Rig, RunMs, Sample }
import ./wear { Condition }

pub type Stand {
  pub readonly box: Gearbox,
  pub readonly condition: Condition = :sound,
  pub readonly evidence: Diagnosis,
  pub readonly controls: Controls,
  pub readonly state: Rig,
  pub readonly samples: List<Sample> = [],  // from the latest run
}
  claim @controls.pressures.size == @box.clutches.size == @state.packs.size
  // The applied clutches never lock the gearbox.
  claim @box.can_turn(applied(@controls.pressures), input)
  claim @box.can_turn(applied(@controls.pressures), output)
  // The diagnosis has this gearbox's whole history since it began.
  claim identical(@evidence.box, @box)
  claim identical(replay(@evidence.start, @box, @condition, @evidence.runs), some(@state))
  // The diagnosis never rules out the truth.
  claim @evidence.is_possible(@condition)
  // Only a run changes a speed, a temperature or an overheated mark.
  claim every method except [run] { identical(@state, old @state) }

// Whether no time has passed since `before`, and the wear and its diagnosis are the same.
pub spec fn Stand.has_same_history(self, before: Stand) -> Bool {
  identical(@state, before.state)
    and @condition == before.condition
    and identical(@evidence, before.evidence)
}

// Whether no time has passed since `before`, and the diagnosis starts again from there.
pub spec fn Stand.has_new_diagnosis(self, before: Stand) -> Bool {
  identical(@state, before.state)
    and identical(@evidence.start, before.state)
    and @evidence.runs.is_empty()
}

// Whether there has been just one run since `before`, and the diagnosis has taken it in.
pub spec fn Stand.has_run(self, before: Stand, duration_ms: RunMs) -> Bool {
  @state.follows(before.state, duration_ms)
    and @condition == before.condition
    and identical(@evidence.start, before.evidence.start)
    and @evidence.runs.last() is some(latest)
    and @evidence.runs == before.evidence.runs + [latest]
    and latest.settings == @controls
    and latest.duration_ms == duration_ms
}

pub fn Stand.new(take box: Gearbox) -> Stand {
  if box.gearing([]) is :locked { fail gearbox.DescriptionError.locked_by_gear_sets }
  state = Rig(box)
  Stand {
    controls: Controls { pressures: List.filled(box.clutches.size, Kpa(0)) },
    evidence: Diagnosis(box, state),
    state,
    box,
  }
}

// Returns what the applied clutches give once they hold.
pub fn Stand.gearing(self) -> Gearing { @box.gearing(applied(@controls.pressures)) }

pub fn Stand.is_at_rest(self) -> Bool { @state.is_at_rest(@controls) }

// Replaces any earlier wear, and starts the diagnosis again. Speeds, pressures and temperatures
// stay as they are.
pub fn Stand.set_condition(edit self, condition: Condition) {
  require wear.fits(condition, @box)
  claim @condition == condition
  claim identical(@evidence.start, old @state) and @evidence.runs.is_empty()

  @condition = condition
  @evidence = Diagnosis(@box, @state)
}

pub fn Stand.set_motor(edit self, rpm: MotorRpm) { @controls.motor_rpm = rpm }

pub fn Stand.set_load(edit self, nm: LoadNm) { @controls.load_nm = nm }

pub fn Stand.set_oil(edit self, oil_c: OilC) { @controls.oil_c = oil_c }

// Sets every clutch's pressure at once, or else none of them. It does just as the interlocks say,
// so all of their rules hold of the stand.
pub fn Stand.set_pressures(edit self, pressures: List<Kpa>) {
  require pressures.size == @box.clutches.size
  claim if interlocks.refusal(@box, old @controls, @state, pressures) is some(reason) {
    fails reason and identical(self, old self)
  } else {
    succeeds and @controls.pressures == pressures
  }

  if @refusal(pressures) is some(reason) { fail reason }
  @controls.pressures = pressures
}

pub fn Stand.refusal(self, pressures: [Kpa]) -> Refusal? {
  require pressures.size == @box.clutches.size

  interlocks.refusal(@box, @controls, @state, pressures)
}

pub fn Stand.run(edit self, duration_ms: RunMs) -> Report {
  claim identical(@state, rig.run(old @state, @box, @condition, @controls, duration_ms).rig)
  claim @state.follows(old @state, duration_ms)
  claim identical(@evidence.start, old @evidence.start)
  claim @evidence.runs
    == old @evidence.runs
      + [Observation { settings: @controls, duration_ms, seen: symptoms(result) }]

  finished = rig.run(@state, @box, @condition, @controls, duration_ms)
  seen = symptoms(finished.report)
  @evidence.observe(@box, Observation { settings: @controls, duration_ms, seen })
  @state = finished.rig
  @samples = finished.report.samples
  finished.report
}

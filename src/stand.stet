// A gearbox on the stand. Every change of pressure goes through the interlocks here.
import ./controls { Controls, Kpa, LoadNm, MotorRpm, OilC, applied }
import ./diagnosis { Diagnosis, Observation, replay, symptoms }
import ./gearbox { ClutchId, Gearbox }
import ./interlocks { Refusal, is_draining }
import ./kinematics { Gearing, input, output }
import ./rig { Report, Rig, RunMs, Sample }
import ./wear { Condition }

pub type Stand {
  pub readonly box: Gearbox,
  pub readonly condition: Condition = :sound,
  pub readonly evidence: Diagnosis,
  pub readonly controls: Controls,
  pub readonly state: Rig,
  pub readonly samples: List<Sample> = [],  // from the latest run
}
  claim @controls.pressures.size == @box.clutches.size == @state.packs.size
  // The applied clutches never lock the gearbox.
  claim @box.can_turn(applied(@controls.pressures), input)
  claim @box.can_turn(applied(@controls.pressures), output)
  // The diagnosis has this gearbox's whole history since it began.
  claim identical(@evidence.box, @box)
  claim identical(replay(@evidence.start, @box, @condition, @evidence.runs), some(@state))
  // The diagnosis never rules out the truth.
  claim @evidence.is_possible(@condition)
  // Only a run changes a speed, a temperature or an overheated mark.
  claim every method except [run] { identical(@state, old @state) }

// Whether no time has passed since `before`, and the wear and its diagnosis are the same.
pub spec fn Stand.has_same_history(self, before: Stand) -> Bool {
  identical(@state, before.state)
    and @condition == before.condition
    and identical(@evidence, before.evidence)
}

// Whether no time has passed since `before`, and the diagnosis starts again from there.
pub spec fn Stand.has_new_diagnosis(self, before: Stand) -> Bool {
  identical(@state, before.state)
    and identical(@evidence.start, before.state)
    and @evidence.runs.is_empty()
}

// Whether there has been just one run since `before`, and the diagnosis has taken it in.
pub spec fn Stand.has_run(self, before: Stand, duration_ms: RunMs) -> Bool {
  @state.follows(before.state, duration_ms)
    and @condition == before.condition
    and identical(@evidence.start, before.evidence.start)
    and @evidence.runs.last() is some(latest)
    and @evidence.runs == before.evidence.runs + [latest]
    and latest.settings == @controls
    and latest.duration_ms == duration_ms
}

pub fn Stand.new(take box: Gearbox) -> Stand {
  if box.gearing([]) is :locked { fail gearbox.DescriptionError.locked_by_gear_sets }
  state = Rig(box)
  Stand {
    controls: Controls { pressures: List.filled(box.clutches.size, Kpa(0)) },
    evidence: Diagnosis(box, state),
    state,
    box,
  }
}

// Returns what the applied clutches give once they hold.
pub fn Stand.gearing(self) -> Gearing { @box.gearing(applied(@controls.pressures)) }

pub fn Stand.is_at_rest(self) -> Bool { @state.is_at_rest(@controls) }

// Replaces any earlier wear, and starts the diagnosis again. Speeds, pressures and temperatures
// stay as they are.
pub fn Stand.set_condition(edit self, condition: Condition) {
  require wear.fits(condition, @box)
  claim @condition == condition
  claim identical(@evidence.start, old @state) and @evidence.runs.is_empty()

  @condition = condition
  @evidence = Diagnosis(@box, @state)
}

pub fn Stand.set_motor(edit self, rpm: MotorRpm) { @controls.motor_rpm = rpm }

pub fn Stand.set_load(edit self, nm: LoadNm) { @controls.load_nm = nm }

pub fn Stand.set_oil(edit self, oil_c: OilC) { @controls.oil_c = oil_c }

// Sets every clutch's pressure at once, or else none of them.
pub fn Stand.set_pressures(edit self, pressures: List<Kpa>) {
  require pressures.size == @box.clutches.size
  claim if fails { identical(self, old self) } else { @controls.pressures == pressures }

  claim if (old self).refusal(pressures) is some(reason) { fails reason } else { succeeds }

  // Pressure can always be let off.
  claim if every id, kpa in pressures { kpa <= (old @controls.pressures)[id] } { succeeds }

  // The gearbox never goes into reverse while the output turns forward, even by a release.
  claim if @state.train.rpm(output) >= 0.5 and @box.is_reverse(applied(@controls.pressures)) {
    @box.is_reverse(applied(old @controls.pressures))
  }

  // While the output turns forward, no pressure is raised if some of the clutches that could then
  // grip make reverse, unless all of them together are locked, as in a shift between two gears.
  claim if @state.train.rpm(output) >= 0.5
      and any id, kpa in @controls.pressures { kpa > (old @controls.pressures)[id] } {
    every ids: List<ClutchId> {
      if @box.is_reverse(ids) and every id in ids {
        id < pressures.size and (pressures[id] > 0 or @state.packs[id].kpa >= 0.5)
      } {
        @box.is_locked(interlocks.overlapping(@state, pressures))
      }
    }
  }

  // A forward gear is never refused as reverse.
  claim if @box.gearing(applied(pressures)) is :gear(exact) and exact.numerator > 0 {
    not fails :reverse and not fails :reverse_overlap
  }

  // An overheated clutch never gets more pressure.
  claim every id, kpa in @controls.pressures {
    if @state.packs[id].is_overheated { kpa <= (old @controls.pressures)[id] }
  }

  // Pulsing can't keep clutches fighting. A draining clutch only gets its pressure back if none of
  // the clutches that could then grip would together lock the gearbox, or reverse a forward output.
  claim if any id, kpa in @controls.pressures {
    kpa > 0 and is_draining(old @controls, @state, id)
  } {
    every ids: List<ClutchId> {
      if every id in ids {
        id < pressures.size and (pressures[id] > 0 or @state.packs[id].kpa >= 0.5)
      } {
        not @box.is_locked(ids) and not (@box.is_reverse(ids) and @state.train.rpm(output) >= 0.5)
      }
    }
  }

  // Only the whole overlap is judged, since no part of it can be worse.
  spec overlap = interlocks.overlapping(@state, pressures)
  prove every ids: List<ClutchId> {
    if not @box.is_locked(overlap) and every id in ids { overlap.has(id) } {
      if @box.is_reverse(ids) { @box.is_reverse(overlap) }
    }
  } by {
    gearbox.releasing_is_safe(@box, overlap, ids)
  }

  proof if every id, kpa in pressures { kpa <= @controls.pressures[id] } {
    gearbox.releasing_is_safe(@box, applied(@controls.pressures), applied(pressures))
  }

  proof if @box.gearing(applied(pressures)) is :gear(exact) and exact.numerator > 0 {
    gearbox.forward_stays_forward(@box, applied(pressures), exact, applied(pressures))
    gearbox.forward_stays_forward(@box, applied(pressures), exact, overlap)
  }

  if @refusal(pressures) is some(reason) { fail reason }
  @controls.pressures = pressures
}

pub fn Stand.refusal(self, pressures: [Kpa]) -> Refusal? {
  require pressures.size == @box.clutches.size

  interlocks.refusal(@box, @controls, @state, pressures)
}

pub fn Stand.run(edit self, duration_ms: RunMs) -> Report {
  claim identical(@state, rig.run(old @state, @box, @condition, @controls, duration_ms).rig)
  claim @state.follows(old @state, duration_ms)
  claim identical(@evidence.start, old @evidence.start)
  claim @evidence.runs
    == old @evidence.runs
      + [Observation { settings: @controls, duration_ms, seen: symptoms(result) }]

  finished = rig.run(@state, @box, @condition, @controls, duration_ms)
  seen = symptoms(finished.report)
  @evidence.observe(@box, Observation { settings: @controls, duration_ms, seen })
  @state = finished.rig
  @samples = finished.report.samples
  finished.report
}

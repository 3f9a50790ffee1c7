// A gearbox on the stand. Every change of pressure goes through the interlocks here.
import ./controls { Controls, Kpa, LoadNm, MotorRpm, applied, raises_any }
import ./diagnosis { Diagnosis, Observation, replay, symptoms }
import ./gearbox { ClutchId, Gearbox, Name }
import ./kinematics { Gearing, input, output }
import ./pack { cooled_c }
import ./rig { Report, Rig, RunMs, Sample }
import ./wear { Condition }

pub type Stand {
  pub readonly box: Gearbox,
  pub readonly condition: Condition = :sound,
  pub readonly evidence: Diagnosis,
  pub readonly controls: Controls,
  pub readonly state: Rig,
  pub readonly samples: List<Sample> = [],  // from the latest run
}
  claim @controls.pressures.size == @box.clutches.size == @state.packs.size
  // The applied clutches never lock the gearbox.
  claim @box.can_turn(applied(@controls.pressures), input)
  claim @box.can_turn(applied(@controls.pressures), output)
  // The diagnosis has this gearbox's whole history since it began.
  claim identical(@evidence.box, @box)
  claim identical(replay(@evidence.start, @box, @condition, @evidence.runs), some(@state))
  // The diagnosis never rules out the truth.
  claim @evidence.is_possible(@condition)
  // Only a run changes a speed, a temperature or an overheated mark.
  claim every method except [run] { identical(@state, old @state) }

// Whether no time has passed since `before`, and the wear and its diagnosis are the same.
pub spec fn Stand.has_same_history(self, before: Stand) -> Bool {
  identical(@state, before.state)
    and @condition == before.condition
    and identical(@evidence, before.evidence)
}

// Whether no time has passed since `before`, and the diagnosis starts again from there.
pub spec fn Stand.has_new_diagnosis(self, before: Stand) -> Bool {
  identical(@state, before.state)
    and identical(@evidence.start, before.state)
    and @evidence.runs.is_empty()
}

// Whether there has been just one run since `before`, and the diagnosis has taken it in.
pub spec fn Stand.has_run(self, before: Stand, duration_ms: RunMs) -> Bool {
  @state.follows(before.state, duration_ms)
    and @condition == before.condition
    and identical(@evidence.start, before.evidence.start)
    and @evidence.runs.last() is some(latest)
    and @evidence.runs == before.evidence.runs + [latest]
    and latest.settings == @controls
    and latest.duration_ms == duration_ms
}

// Whether the clutch is set to 0, and its plates are still shown with 1 kPa or more.
spec fn Stand.is_draining(self, id: Int) -> Bool {
  @controls.pressures.get(id) is some(0) and @state.packs.get(id) is some(pack) and pack.kpa >= 0.5
}

pub type Refusal =
  | locked
  | locked_while_draining
  | reverse
  | reverse_while_draining
  | overheated(Name)
  | running  // only for a test

Refusal is Shown {
  fn text(self) -> Text {
    match self {
      :locked => "locked: those clutches would lock the gearbox"
      :locked_while_draining =>
        "locked: a clutch is still draining, and the overlap would lock the gearbox"
      :reverse => "reverse: the output is still turning forward"
      :reverse_while_draining =>
        "reverse: a clutch is still draining, and the output is still turning forward"
      :overheated(name) => "overheated: clutch {name} has to cool to {cooled_c} C"
      :running =>
        "running: a test needs the motor at 0, the output stopped and every clutch drained"
    }
  }
}

pub fn Stand.new(take box: Gearbox) -> Stand {
  if box.gearing([]) is :locked { fail gearbox.DescriptionError.locked_by_gear_sets }
  state = Rig(box)
  Stand {
    controls: Controls { pressures: List.filled(box.clutches.size, Kpa(0)) },
    evidence: Diagnosis(box, state),
    state,
    box,
  }
}

// Returns what the applied clutches give once they hold.
pub fn Stand.gearing(self) -> Gearing { @box.gearing(applied(@controls.pressures)) }

pub fn Stand.is_at_rest(self) -> Bool { @state.is_at_rest(@controls) }

// Replaces any earlier wear, and starts the diagnosis again. Speeds, pressures and temperatures
// stay as they are.
pub fn Stand.set_condition(edit self, condition: Condition) {
  require wear.fits(condition, @box)
  claim @condition == condition
  claim identical(@evidence.start, old @state) and @evidence.runs.is_empty()

  @condition = condition
  @evidence = Diagnosis(@box, @state)
}

pub fn Stand.set_motor(edit self, rpm: MotorRpm) { @controls.motor_rpm = rpm }

pub fn Stand.set_load(edit self, nm: LoadNm) { @controls.load_nm = nm }

// Sets every clutch's pressure at once, or else none of them.
pub fn Stand.set_pressures(edit self, pressures: List<Kpa>) {
  require pressures.size == @box.clutches.size
  claim if fails { identical(self, old self) } else { @controls.pressures == pressures }

  claim if (old self).refusal(pressures) is some(reason) { fails reason } else { succeeds }

  // Pressure can always be let off.
  claim if every id, kpa in pressures { kpa <= (old @controls.pressures)[id] } { succeeds }

  // The gearbox never goes into reverse while the output turns forward, even by a release.
  claim if @state.train.rpm(output) >= 0.5 and @box.is_reverse(applied(@controls.pressures)) {
    @box.is_reverse(applied(old @controls.pressures))
  }

  // An overheated clutch never gets more pressure.
  claim every id, kpa in @controls.pressures {
    if @state.packs[id].is_overheated { kpa <= (old @controls.pressures)[id] }
  }

  // Pulsing can't keep clutches fighting. A draining clutch only gets its pressure back if none of
  // the clutches that could then grip would together lock the gearbox, or reverse a forward output.
  claim if any id, kpa in @controls.pressures { kpa > 0 and (old self).is_draining(id) } {
    every ids: List<ClutchId> {
      if every id in ids {
        id < pressures.size and (pressures[id] > 0 or @state.packs[id].kpa >= 0.5)
      } {
        not @box.is_locked(ids) and not (@box.is_reverse(ids) and @state.train.rpm(output) >= 0.5)
      }
    }
  }

  // Only the whole overlap is judged, since no part of it can be worse.
  spec overlap = @overlapping(pressures)
  prove every ids: List<ClutchId> {
    if not @box.is_locked(overlap) and every id in ids { overlap.has(id) } {
      if @box.is_reverse(ids) { @box.is_reverse(overlap) }
    }
  } by {
    gearbox.releasing_is_safe(@box, overlap, ids)
  }

  proof if every id, kpa in pressures { kpa <= @controls.pressures[id] } {
    gearbox.releasing_is_safe(@box, applied(@controls.pressures), applied(pressures))
  }

  if @refusal(pressures) is some(reason) { fail reason }
  @controls.pressures = pressures
}

pub fn Stand.refusal(self, pressures: [Kpa]) -> Refusal? {
  require pressures.size == @box.clutches.size

  spec is_raised = any id, kpa in pressures { kpa > @controls.pressures[id] }
  spec uses_hot_clutch = any id, kpa in pressures { kpa > 0 and @state.packs[id].is_overheated }
  spec uses_draining_clutch = any id, kpa in pressures { kpa > 0 and @is_draining(id) }
  spec overlap = @overlapping(pressures)
  claim if @box.is_locked(applied(pressures)) {
    result is some(:locked)
  } else if uses_draining_clutch and @box.is_locked(overlap) {
    result is some(:locked_while_draining)
  } else if is_raised and @box.is_reverse(applied(pressures)) and @state.train.rpm(output) >= 0.5 {
    result is some(:reverse)
  } else if uses_draining_clutch and @box.is_reverse(overlap) and @state.train.rpm(output) >= 0.5 {
    result is some(:reverse_while_draining)
  } else if is_raised and uses_hot_clutch {
    result is some(:overheated(name)) and any id, clutch in @box.clutches {
      clutch.name == name and pressures[id] > 0 and @state.packs[id].is_overheated
    }
  } else {
    result is none
  }

  gearing = @box.gearing(applied(pressures))
  if gearing is :locked { return :locked }

  // Letting pressure off is how the caller gets out of trouble, so it's always allowed.
  if not raises_any(@controls.pressures, pressures) { return none }

  // Every shift overlaps its old and new clutches, but only reapplying one can make that last.
  overlap_gearing = if @reapplies_draining(pressures) {
    @box.gearing(@overlapping(pressures))
  } else {
    gearing
  }

  if overlap_gearing is :locked { return :locked_while_draining }
  if @is_turning_forward() {
    if gearing.is_reverse() { return :reverse }
    if overlap_gearing.is_reverse() { return :reverse_while_draining }
  }

  for id, kpa in pressures {
    if kpa > 0 and @state.packs[id].is_overheated { return :overheated(@box.clutches[id].name) }
  }

  none
}

fn Stand.reapplies_draining(self, pressures: [Kpa]) -> Bool {
  applied(pressures).any(id => @controls.pressures[id] == 0 and @state.packs[id].is_pressed())
}

// Returns the clutches that these pressures apply, and those whose plates are still pressed.
fn Stand.overlapping(self, pressures: [Kpa]) -> List<ClutchId> {
  require pressures.size == @box.clutches.size
  claim every id: ClutchId {
    result.has(id) == (id < pressures.size and (pressures[id] > 0 or @state.packs[id].kpa >= 0.5))
  }

  var ids = List<ClutchId>()
  for id, kpa in pressures {
    if kpa > 0 or @state.packs[id].is_pressed() { ids.push(id) }
  }

  ids
}

// The output counts as stopped exactly when its speed is shown as 0.
fn Stand.is_turning_forward(self) -> Bool { @state.train.rpm(output) >= 0.5 }

pub fn Stand.run(edit self, duration_ms: RunMs) -> Report {
  claim @state.follows(old @state, duration_ms)
  claim identical(@evidence.start, old @evidence.start)
  claim @evidence.runs
    == old @evidence.runs
      + [Observation { settings: @controls, duration_ms, seen: symptoms(result) }]

  finished = rig.run(@state, @box, @condition, @controls, duration_ms)
  seen = symptoms(finished.report)
  @evidence.observe(@box, Observation { settings: @controls, duration_ms, seen })
  @state = finished.rig
  @samples = finished.report.samples
  finished.report
}

// The physical state of the stand, and how it changes with time.
import ./controls { Controls, OilC, applied }
import ./drivetrain { Drivetrain }
import ./gearbox { ClutchId, Gearbox }
import ./kinematics { Gearing, input, output }
import ./monitor { Findings, Monitor, Reading }
import ./pack { Pack }
import ./wear { Condition }

pub const max_run_ms = 60_000
const max_samples = 100
const turning_rpm = 0.5  // the least speed that's shown as 1 rpm

pub type RunMs = Int where 1 <= it <= max_run_ms

pub data Rig {
  packs: List<Pack>,  // indexed by ClutchId
  train: Drivetrain,
  watcher: Monitor = Monitor(),
}

// What happened to one clutch during a run.
pub data ClutchReport {
  fill_ms: Int? = none,  // its fill delay, if it finished filling in this run
  heat_j: F64 = 0.0,
  peak_c: F64,
  has_overheated: Bool = false,  // whether it became overheated, even if it has cooled since
}

pub data Sample { at_ms: Int, input_rpm: F64, output_rpm: F64, packs: List<Pack> }

pub data Report {
  clutches: List<ClutchReport>,
  samples: List<Sample> = [],
  findings: Findings = Findings {},
}

pub fn Report.has_overheated(self) -> Bool { @clutches.any(record => record.has_overheated) }

pub data Run { rig: Rig, report: Report }

pub fn Rig.new(box: Gearbox) -> Rig {
  Rig { packs: List.filled(box.clutches.size, Pack()), train: Drivetrain(box) }
}

// Whether every clutch has kept its history of temperatures, and with it any overheated mark that
// it hasn't cooled from.
pub spec fn Rig.follows(self, earlier: Rig, elapsed_ms: Int) -> Bool {
  @packs.size == earlier.packs.size
    and every id, pack in @packs { pack.follows(earlier.packs[id], elapsed_ms) }
}

// Whether `status` would show the motor, the output and every pressure at 0.
pub fn Rig.is_at_rest(self, settings: Controls) -> Bool {
  settings.is_idle()
    and @packs.all(pack => not pack.is_pressed())
    and @train.rpm(output).abs() < turning_rpm
}

// Whether `status` would show the output at 1 rpm or more.
pub fn Rig.is_turning_forward(self) -> Bool { @train.rpm(output) >= turning_rpm }

// Runs the rig in steps of a millisecond, and returns how it ends up and what happened.
pub fn run(
  start: Rig,
  box: Gearbox,
  condition: Condition,
  settings: Controls,
  duration_ms: RunMs,
) -> Run {
  claim result.rig.packs.size == start.packs.size
  claim result.rig.follows(start, duration_ms)
  claim result.report.clutches.size == start.packs.size
  claim every id, record in result.report.clutches {
    record.has_overheated == (result.rig.packs[id].overheatings > start.packs[id].overheatings)
  }

  var rig = start
  var report = Report {
    clutches: start.packs.map(pack => ClutchReport { peak_c: pack.temperature_c }),
  }

  var capacities = List.filled(start.packs.size, 0.0)
  engaged = applied(settings.pressures)
  gearing = box.gearing(engaged)
  sample_ms = duration_ms.ceil_div(max_samples)
  for at_ms in 1..=duration_ms {
    invariant rig.follows(start, at_ms - 1)
    invariant every id, record in report.clutches {
      record.has_overheated == (rig.packs[id].overheatings > start.packs[id].overheatings)
    }

    rig.feed_clutches(box, condition, settings, edit capacities, edit report.clutches)
    rig.train.step(F64(settings.motor_rpm), F64(settings.load_nm), capacities)
    rig.warm_clutches(box, settings.oil_c, edit report.clutches)

    reading = rig.reading(at_ms, gearing, engaged)
    rig.watcher.watch(reading, edit report.findings)
    if at_ms % sample_ms == 0 or at_ms == duration_ms { report.samples.push(rig.sample(reading)) }
  }

  Run { rig, report }
}

// Gives each clutch a millisecond's oil, and sets `capacities` to the torque that it can then pass.
fn Rig.feed_clutches(
  edit self,
  box: Gearbox,
  condition: Condition,
  settings: Controls,
  edit capacities: [F64],
  edit records: [ClutchReport],
) {
  for id, edit pack in @packs {
    was_filled = pack.is_filled()
    pack.feed(settings.pressures[id], condition.wear_of(id), settings.oil_c)
    if pack.is_filled() and not was_filled { records[id].fill_ms = pack.fill_ms }
    capacities[id] = pack.capacity(box.clutches[id].rating, condition.wear_of(id))
  }
}

// Gives each clutch the heat that it made in the latest millisecond.
fn Rig.warm_clutches(edit self, box: Gearbox, oil_c: OilC, edit records: [ClutchReport]) {
  for id, edit pack in @packs {
    was_overheated = pack.is_overheated
    pack.warm(@train.heat_j(id), box.clutches[id].rating, oil_c)

    edit record = records[id]
    record.heat_j += @train.heat_j(id)
    record.peak_c = max(record.peak_c, pack.temperature_c)
    if pack.is_overheated and not was_overheated { record.has_overheated = true }
  }
}

fn Rig.reading(self, at_ms: Int, gearing: Gearing, engaged: [ClutchId]) -> Reading {
  Reading {
    at_ms,
    gearing,
    is_filled: engaged.all(id => @packs[id].is_filled()),
    input_rpm: @train.rpm(input),
    output_rpm: @train.rpm(output),
  }
}

fn Rig.sample(self, now: Reading) -> Sample {
  Sample { at_ms: now.at_ms, input_rpm: now.input_rpm, output_rpm: now.output_rpm, packs: @packs }
}

// A gearbox on the stand. Every change of pressure goes through the interlocks here.
import ./controls { Controls, Kpa, LoadNm, MotorRpm, applied }
import ./gearbox { Gearbox }
import ./kinematics { Gearing }
import ./rig { Report, Rig, RunMs }

pub type Stand {
  pub readonly box: Gearbox,
  pub readonly controls: Controls,
  pub readonly state: Rig,
}

pub type Refusal = locked

Refusal is Shown {
  fn text(self) -> Text {
    match self {
      :locked => "locked: those clutches would lock the gearbox"
    }
  }
}

pub fn Stand.new(take box: Gearbox) -> Stand {
  if box.gearing([]) is :locked { fail gearbox.DescriptionError.locked_by_gear_sets }
  Stand {
    controls: Controls { pressures: List.filled(box.clutches.size, Kpa(0)) },
    state: Rig(box),
    box,
  }
}

// Returns what the applied clutches give once they hold.
pub fn Stand.gearing(self) -> Gearing { @box.gearing(applied(@controls.pressures)) }

pub fn Stand.set_motor(edit self, rpm: MotorRpm) { @controls.motor_rpm = rpm }

pub fn Stand.set_load(edit self, nm: LoadNm) { @controls.load_nm = nm }

// Sets every clutch's pressure at once, or else none of them.
pub fn Stand.set_pressures(edit self, pressures: List<Kpa>) {
  require pressures.size == @box.clutches.size

  if @refusal(pressures) is some(reason) { fail reason }
  @controls.pressures = pressures
}

fn Stand.refusal(self, pressures: [Kpa]) -> Refusal? {
  if @box.gearing(applied(pressures)) is :locked { return :locked }
  none
}

pub fn Stand.run(edit self, duration_ms: RunMs) -> Report {
  finished = rig.run(@state, @box, @controls, duration_ms)
  @state = finished.rig
  finished.report
}

// Watches the input and output speeds for flares and slips, once a millisecond.
import ./kinematics { Gearing }

// how far the input can be from the gear's speed while it counts as holding
pub const holding_rpm = 20.0
const flare_rpm = 100.0
const settling_ms = 1000  // how long a gear gets to take hold

// The last moment at which a gear held.
data Hold { input_rpm: F64, ratio: F64, age_ms: Int = 0 }

pub type Monitor {
  gearing: Gearing = :neutral,
  hold: Hold? = none,    // none if it was over `settling_ms` ago
  slipping_ms: Int = 0,  // how long the selected gear has been slipping
}

pub data Flare { rise_rpm: F64, at_ms: Int }

// What the monitor saw during one run.
pub data Findings {
  flare: Flare? = none,        // the highest
  slip_rpm: F64? = none,       // the most that a gear slipped after it should have taken hold
  engaged_at_ms: Int? = none,  // when the gear took hold, if it did and still holds
}

pub data Reading {
  at_ms: Int,
  gearing: Gearing,
  is_filled: Bool,  // whether every applied clutch has filled
  input_rpm: F64,
  output_rpm: F64,
}

pub fn Monitor.new() -> Monitor { Monitor {} }

pub fn Monitor.watch(edit self, reading: Reading, edit findings: Findings) {
  was_holding = @gearing == reading.gearing and @hold?.age_ms == 0
  if @gearing != reading.gearing { @slipping_ms = 0 }
  @gearing = reading.gearing
  @age_hold()

  // In neutral, the input is meant to run free.
  :gear(exact) = reading.gearing else return
  ratio = exact.to_float()
  slip_rpm = (reading.input_rpm - ratio * reading.output_rpm).abs()
  if slip_rpm <= holding_rpm {
    @slipping_ms = 0
    if reading.is_filled {
      @hold = Hold { input_rpm: reading.input_rpm, ratio }
      if not was_holding { findings.engaged_at_ms = reading.at_ms }
    }

    return
  }

  findings.engaged_at_ms = none
  @slipping_ms += 1
  if @slipping_ms > settling_ms {
    findings.slip_rpm = max(findings.slip_rpm else slip_rpm, slip_rpm)
  }

  rise_rpm = unexplained_rise(@hold else return, ratio, reading)
  if rise_rpm > (findings.flare?.rise_rpm else flare_rpm) {
    findings.flare = Flare { rise_rpm, at_ms: reading.at_ms }
  }
}

fn Monitor.age_hold(edit self) {
  hold = @hold else return
  @hold = if hold.age_ms < settling_ms { Hold { ..hold, age_ms: hold.age_ms + 1 } } else { none }
}

// The input rises in every downshift, and whenever the output speeds up. So this only counts what's
// above both gears' speeds, and above where the input was when the old gear last held.
fn unexplained_rise(hold: Hold, ratio: F64, reading: Reading) -> F64 {
  geared_rpm = max(hold.ratio * reading.output_rpm, ratio * reading.output_rpm)
  reading.input_rpm - max(hold.input_rpm, geared_rpm)
}

// What the caller sets on the stand.
import ./gearbox { ClutchId, max_clutches }

pub const standard_kpa = 800
pub const max_kpa = 2000
pub const max_motor_rpm = 10_000
pub const max_load_nm = 10_000
pub const standard_oil_c = 80
pub const max_oil_c = 150

pub type Kpa = Int where 0 <= it <= max_kpa
pub type MotorRpm = Int where 0 <= it <= max_motor_rpm
pub type LoadNm = Int where 0 <= it <= max_load_nm
pub type OilC = Int where 0 <= it <= max_oil_c

pub data Controls {
  motor_rpm: MotorRpm = 0,
  load_nm: LoadNm = 0,
  oil_c: OilC = standard_oil_c,
  pressures: List<Kpa>,  // indexed by ClutchId
}

// The highest speed and load at which a test may let time pass.
pub data Limits { motor_rpm: MotorRpm, load_nm: LoadNm }

// The load and the oil as the caller set them, which a test has to put back.
pub data Setup { load_nm: LoadNm, oil_c: OilC }

// What a test has to keep to.
pub data Terms { limits: Limits, setup: Setup }

// Whether the motor is off and no clutch is applied.
pub fn Controls.is_idle(self) -> Bool { @motor_rpm == 0 and @pressures.all(kpa => kpa == 0) }

// A clutch counts as applied at any pressure, however low.
pub fn applied(pressures: [Kpa]) -> List<ClutchId> {
  require pressures.size <= max_clutches
  claim every id: ClutchId {
    result.has(id) == (id < pressures.size and pressures[id] > 0)
  }

  var ids = List<ClutchId>()
  for id, kpa in pressures {
    if kpa > 0 { ids.push(id) }
  }

  ids
}

pub fn raises_any(before: [Kpa], after: [Kpa]) -> Bool {
  for id, kpa in after {
    if kpa > before[id] { return true }
  }

  false
}

// What the caller sets on the stand.
import ./gearbox { ClutchId }

pub const standard_kpa = 800
pub const max_kpa = 2000

pub type Kpa = Int where 0 <= it <= max_kpa

pub data Controls {
  pressures: List<Kpa>,  // indexed by ClutchId
}

// A clutch counts as applied at any pressure, however low.
pub fn applied(pressures: [Kpa]) -> List<ClutchId> {
  var ids = List<ClutchId>()
  for id, kpa in pressures {
    if kpa > 0 { ids.push(id) }
  }

  ids
}

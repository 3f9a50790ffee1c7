// How the shafts of a gearbox can turn, in exact integers.

pub const max_gear_sets = 6
pub const max_teeth = 250

// The case, the input and the output, and three more for each gear set.
pub const max_shafts = 3 + 3 * max_gear_sets

pub type Shaft = Int where 0 <= it < max_shafts
pub type Teeth = Int where 1 <= it <= max_teeth

// The case counts as a shaft that never turns, so a brake is a clutch that joins a shaft to it.
pub const case: Shaft = 0
pub const input: Shaft = 1
pub const output: Shaft = 2

// A double-pinion set has two planets in series between its sun and its ring.
pub type Pinions = single | double

pub data GearSet {
  pinions: Pinions,
  sun: Shaft,
  sun_teeth: Teeth,
  ring: Shaft,
  ring_teeth: Teeth,
  carrier: Shaft,
}

// The description of a gearbox: its named shafts and its gear sets.
import ./kinematics { GearSet, Pinions, Shaft, Teeth, max_gear_sets }

pub const max_name_size = 32

pub type Name = Text where is_name(it)

fn is_name(text: Str) -> Bool {
  1 <= text.size <= max_name_size
    and text.bytes.all(byte => byte.is_letter() or byte.is_digit() or byte is '_' | '-')
}

// A gear set as the caller describes it, with a name for each shaft.
pub data GearSetPlan {
  pinions: Pinions,
  sun: Name,
  sun_teeth: Teeth,
  ring: Name,
  ring_teeth: Teeth,
  carrier: Name,
}

pub type DescriptionError = too_many_gear_sets | ring_too_small | repeated_shaft

DescriptionError is Shown {
  fn text(self) -> Text {
    match self {
      :too_many_gear_sets => "a gearbox can have at most {max_gear_sets} gear sets"
      :ring_too_small => "a ring needs more teeth than its sun"
      :repeated_shaft => "each part needs a different shaft"
    }
  }
}

pub type Gearbox {
  pub readonly shafts: List<Text> = ["case", "input", "output"],  // indexed by Shaft
  pub readonly gear_sets: List<GearSet> = [],
}

pub fn Gearbox.new() -> Gearbox { Gearbox {} }

// Adds the gear set, and any of its shafts that are new.
pub fn Gearbox.add_gear_set(edit self, plan: GearSetPlan) {
  if @gear_sets.size >= max_gear_sets { fail DescriptionError.too_many_gear_sets }
  if plan.ring_teeth <= plan.sun_teeth { fail DescriptionError.ring_too_small }
  if plan.sun == plan.ring or plan.sun == plan.carrier or plan.ring == plan.carrier {
    fail DescriptionError.repeated_shaft
  }

  sun = @find_or_add_shaft(plan.sun)
  ring = @find_or_add_shaft(plan.ring)
  carrier = @find_or_add_shaft(plan.carrier)
  @gear_sets.push(GearSet {
    pinions: plan.pinions,
    sun,
    sun_teeth: plan.sun_teeth,
    ring,
    ring_teeth: plan.ring_teeth,
    carrier,
  })
}

fn Gearbox.find_or_add_shaft(edit self, name: Str) -> Shaft {
  if @shafts.find_where(shaft => shaft == name) is some(shaft) { return shaft }
  @shafts.push(name)
  @shafts.size - 1
}

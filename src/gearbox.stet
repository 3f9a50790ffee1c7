// The description of a gearbox, and the gears that follow from it.
import ./kinematics {
  Constraint, Freedom, GearSet, Gearing, Motion, Pinions, Shaft, Teeth, differ_in_ratio, input,
  is_within, obeys, max_gear_sets, output, turns_at,
}
import ./ratio { Ratio }

pub const max_clutches = 12
pub const max_rating = 20_000
pub const max_name_size = 32

// A clutch's position in its gearbox's list.
pub type ClutchId = Int where 0 <= it < max_clutches

// The torque that a sound clutch holds at the standard pressure, in N·m.
pub type Rating = Int where 1 <= it <= max_rating

pub type Name = Text where is_name(it)

fn is_name(text: Str) -> Bool {
  1 <= text.size <= max_name_size
    and text.bytes.all(byte => byte.is_letter() or byte.is_digit() or byte is '_' | '-')
}

// A gear set as the caller describes it, with a name for each shaft.
pub data GearSetPlan {
  pinions: Pinions,
  sun: Name,
  sun_teeth: Teeth,
  ring: Name,
  ring_teeth: Teeth,
  carrier: Name,
}

pub data ClutchPlan { name: Name, from: Name, to: Name, rating: Rating }
pub data Clutch { name: Name, from: Shaft, to: Shaft, rating: Rating }

pub type DescriptionError =
  | too_many_gear_sets
  | too_many_clutches
  | ring_too_small
  | repeated_shaft
  | repeated_clutch(Name)
  | unknown_shaft(Name)
  | locked_by_gear_sets

DescriptionError is Shown {
  fn text(self) -> Text {
    match self {
      :too_many_gear_sets => "a gearbox can have at most {max_gear_sets} gear sets"
      :too_many_clutches => "a gearbox can have at most {max_clutches} clutches"
      :ring_too_small => "a ring needs more teeth than its sun"
      :repeated_shaft => "each part needs a different shaft"
      :repeated_clutch(name) => "clutch {name} is named twice"
      :unknown_shaft(name) => "no gear set has a shaft named {name}"
      :locked_by_gear_sets => "the gear sets are locked even with no clutch applied"
    }
  }
}

// A mistake in the clutches that a command names, once they've been described.
pub type NamingError = unknown_clutch(Name) | repeated_clutch(Name)

NamingError is Shown {
  fn text(self) -> Text {
    match self {
      :unknown_clutch(name) => "there is no clutch named {name}"
      :repeated_clutch(name) => "clutch {name} is named twice"
    }
  }
}

pub type Gearbox {
  pub readonly shafts: List<Text> = ["case", "input", "output"],  // indexed by Shaft
  pub readonly gear_sets: List<GearSet> = [],
  pub readonly clutches: List<Clutch> = [],  // indexed by ClutchId
}
  claim output < @shafts.size and @clutches.size <= max_clutches
  claim every set in @gear_sets { is_within(:meshed(set), @shafts.size) }
  claim every clutch in @clutches { is_within(:joined(clutch.from, clutch.to), @shafts.size) }
  claim every id, clutch in @clutches {
    every earlier in 0..id { @clutches[earlier].name != clutch.name }
  }

pub fn Gearbox.new() -> Gearbox { Gearbox {} }

// Adds the gear set, and any of its shafts that are new.
pub fn Gearbox.add_gear_set(edit self, plan: GearSetPlan) {
  if @gear_sets.size >= max_gear_sets { fail DescriptionError.too_many_gear_sets }
  if plan.ring_teeth <= plan.sun_teeth { fail DescriptionError.ring_too_small }
  if plan.sun == plan.ring or plan.sun == plan.carrier or plan.ring == plan.carrier {
    fail DescriptionError.repeated_shaft
  }

  sun = @find_or_add_shaft(plan.sun)
  ring = @find_or_add_shaft(plan.ring)
  carrier = @find_or_add_shaft(plan.carrier)
  @gear_sets.push(GearSet {
    pinions: plan.pinions,
    sun,
    sun_teeth: plan.sun_teeth,
    ring,
    ring_teeth: plan.ring_teeth,
    carrier,
  })
}

fn Gearbox.find_or_add_shaft(edit self, name: Str) -> Shaft {
  if @shafts.find_where(shaft => shaft == name) is some(shaft) { return shaft }
  @shafts.push(name)
  @shafts.size - 1
}

pub fn Gearbox.add_clutch(edit self, plan: ClutchPlan) {
  if @clutches.size >= max_clutches { fail DescriptionError.too_many_clutches }
  if plan.from == plan.to { fail DescriptionError.repeated_shaft }
  if @clutches.any(clutch => clutch.name == plan.name) {
    fail DescriptionError.repeated_clutch(plan.name)
  }

  from = @find_shaft(plan.from)
  to = @find_shaft(plan.to)
  @clutches.push(Clutch { name: plan.name, from, to, rating: plan.rating })
}

fn Gearbox.find_shaft(self, name: Name) -> Shaft {
  @shafts.find_where(shaft => shaft == name) else fail DescriptionError.unknown_shaft(name)
}

pub fn Gearbox.find_clutch(self, name: Name) -> ClutchId {
  claim if succeeds { result < @clutches.size and @clutches[result].name == name }

  @clutches.find_where(clutch => clutch.name == name) else fail NamingError.unknown_clutch(name)
}

pub fn Gearbox.find_clutches(self, names: [Name]) -> List<ClutchId> {
  claim succeeds == every name in names {
    any clutch in @clutches { clutch.name == name }
  }

  claim if succeeds {
    result.size == names.size and every at, id in result { @clutches[id].name == names[at] }
  }

  names.map(name => @find_clutch(name))
}

// Whether the shafts can turn at these speeds without a tooth skipping or an applied clutch
// slipping.
pub spec fn Gearbox.allows(self, applied: [ClutchId], motion: Motion) -> Bool {
  motion[kinematics.case] == 0
    and (every set in @gear_sets { obeys(motion, :meshed(set)) })
    and every id in applied {
      id < @clutches.size and motion[@clutches[id].from] == motion[@clutches[id].to]
    }
}

pub spec fn Gearbox.can_turn(self, applied: [ClutchId], shaft: Shaft) -> Bool {
  any motion: Motion { @allows(applied, motion) and motion[shaft] != 0 }
}

pub spec fn Gearbox.is_locked(self, applied: [ClutchId]) -> Bool {
  not @can_turn(applied, input) or not @can_turn(applied, output)
}

// Whether the input and the output can turn at this ratio, and at no other.
pub spec fn Gearbox.has_ratio(self, applied: [ClutchId], exact: Ratio) -> Bool {
  not @is_locked(applied) and every motion: Motion {
    if @allows(applied, motion) { turns_at(motion, exact) }
  }
}

pub spec fn Gearbox.is_reverse(self, applied: [ClutchId]) -> Bool {
  any exact: Ratio { exact.numerator < 0 and @has_ratio(applied, exact) }
}

// Whether the input and the output can turn at two different ratios.
pub spec fn Gearbox.is_neutral(self, applied: [ClutchId]) -> Bool {
  any a: Motion {
    any b: Motion {
      @allows(applied, a) and @allows(applied, b) and differ_in_ratio(a, b)
    }
  }
}

// Releasing clutches can't lock a gearbox, or put it in reverse.
pub proof fn releasing_is_safe(box: Gearbox, applied: [ClutchId], kept: [ClutchId]) {
  require not box.is_locked(applied), every id in kept { applied.has(id) }
  claim not box.is_locked(kept)
  claim if box.is_reverse(kept) { box.is_reverse(applied) }
}

// Adding clutches to a forward gear can't make it reverse.
pub proof fn forward_stays_forward(box: Gearbox, gear: [ClutchId], exact: Ratio, more: [ClutchId]) {
  require box.has_ratio(gear, exact), exact.numerator > 0, every id in gear { more.has(id) }
  claim not box.is_reverse(more)
}

// Returns how the shafts can turn while the clutches in `applied` hold.
pub fn Gearbox.freedom(self, applied: [ClutchId]) -> Freedom {
  claim every motion in result.motions { @allows(applied, motion) }
  claim every other: Motion {
    if @allows(applied, other) { kinematics.speak_for(result.motions, other) }
  }

  var constraints: List<Constraint> = [:still(kinematics.case)]
  for set in @gear_sets { constraints.push(:meshed(set)) }
  for id in applied {
    constraints.push(:joined(@clutches[id].from, @clutches[id].to))
  }

  Freedom(@shafts.size, constraints)
}

pub fn Gearbox.gearing(self, applied: [ClutchId]) -> Gearing {
  claim (result is :locked) == @is_locked(applied)
  claim (result is :neutral) == @is_neutral(applied)
  claim if result is :gear(exact) { @has_ratio(applied, exact) }
  claim if result is :gear(exact) {
    any motion: Motion {
      @allows(applied, motion) and motion[output] != 0 and turns_at(motion, exact)
    }
  }

  @freedom(applied).gearing()
}

pub data Gear { ratio: Ratio, clutches: List<ClutchId> }

// Lists each combination that gives a gear and has no clutch to spare. The forward gears come
// first, from the lowest.
pub fn Gearbox.chart(self) -> List<Gear> {
  var gears = List<Gear>()
  for clutches in combinations(@clutches.size) {
    :gear(ratio) = @gearing(clutches) else continue
    if clutches.all(spare => @gearing(clutches.filter(id => id != spare)) is :neutral) {
      gears.push(Gear { ratio, clutches })
    }
  }

  gears.sorted_by(gear => (gear.ratio.is_reverse(), -gear.ratio.to_float().abs()))
}

// Lists the clutches that no gear in the chart uses.
pub fn Gearbox.unused_clutches(self) -> List<Clutch> {
  gears = @chart()
  var unused = List<Clutch>()
  for id, clutch in @clutches {
    if not gears.any(gear => gear.clutches.has(ClutchId(id))) { unused.push(clutch) }
  }

  unused
}

fn combinations(clutch_count: Int) -> List<List<ClutchId>> {
  var found: List<List<ClutchId>> = [[]]
  for id in 0..clutch_count { found += found.map(others => others + [ClutchId(id)]) }
  found
}

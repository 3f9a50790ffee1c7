// Decides which pressures are refused, for the real gearbox or for one that's only supposed.
//
// The claim on `refusal` says exactly what's refused. The lemmas at the end say what that ensures.
import ./controls { Controls, Kpa, applied, raises_any }
import ./gearbox { ClutchId, Gearbox, Name }
import ./kinematics { output }
import ./pack { cooled_c }
import ./rig { Rig }

pub type Refusal = locked | locked_while_draining | reverse | reverse_overlap | overheated(Name)

Refusal is Shown {
  fn text(self) -> Text {
    match self {
      :locked => "locked: those clutches would lock the gearbox"
      :locked_while_draining =>
        "locked: a clutch is still draining, and the overlap would lock the gearbox"
      :reverse => "reverse: the output is still turning forward"
      :reverse_overlap =>
        "reverse: a clutch has to drain first, as the output is still turning forward, and the "
          + "overlap is reverse while that clutch is still draining"
      :overheated(name) => "overheated: clutch {name} has to cool to {cooled_c} C"
    }
  }
}

// The claims' terms have thresholds of their own, so that they check those in the code.
const shown_kpa = 0.5  // the least pressure that `status` shows as 1 kPa
const shown_rpm = 0.5  // the least speed that it shows as 1 rpm

spec fn turns_forward(state: Rig) -> Bool { state.train.rpm(output) >= shown_rpm }

spec fn has_pressed_plates(state: Rig, id: Int) -> Bool {
  state.packs.get(id) is some(pack) and pack.kpa >= shown_kpa
}

// The clutches that could grip once these pressures are set make up their overlap.
spec fn could_grip(state: Rig, pressures: [Kpa], id: ClutchId) -> Bool {
  id < pressures.size and (pressures[id] > 0 or has_pressed_plates(state, id))
}

spec fn is_draining(settings: Controls, state: Rig, id: Int) -> Bool {
  settings.pressures.get(id) is some(0) and has_pressed_plates(state, id)
}

spec fn uses_draining_clutch(settings: Controls, state: Rig, pressures: [Kpa]) -> Bool {
  any id, kpa in pressures { kpa > 0 and is_draining(settings, state, id) }
}

spec fn is_raised(settings: Controls, pressures: [Kpa]) -> Bool {
  any id, kpa in pressures { kpa > settings.pressures[id] }
}

// Returns the first reason that applies.
pub fn refusal(box: Gearbox, settings: Controls, state: Rig, pressures: [Kpa]) -> Refusal? {
  require pressures.size == box.clutches.size == settings.pressures.size == state.packs.size

  spec overlap = overlapping(state, pressures)
  spec raises = is_raised(settings, pressures)
  spec uses_hot_clutch = any id, kpa in pressures { kpa > 0 and state.packs[id].is_overheated }
  claim if box.is_locked(applied(pressures)) {
    result is some(:locked)
  } else if uses_draining_clutch(settings, state, pressures) and box.is_locked(overlap) {
    result is some(:locked_while_draining)
  } else if raises and box.is_reverse(applied(pressures)) and turns_forward(state) {
    result is some(:reverse)
  } else if raises and box.is_reverse(overlap) and turns_forward(state) {
    result is some(:reverse_overlap)
  } else if raises and uses_hot_clutch {
    result is some(:overheated(name)) and any id, clutch in box.clutches {
      clutch.name == name and pressures[id] > 0 and state.packs[id].is_overheated
    }
  } else {
    result is none
  }

  gearing = box.gearing(applied(pressures))
  if gearing is :locked { return :locked }

  // Letting pressure off is how the caller gets out of trouble, so it's always allowed.
  if not raises_any(settings.pressures, pressures) { return none }

  // A shift between two gears has a locked overlap, but only reapplying a clutch can make it last.
  overlap_gearing = box.gearing(overlapping(state, pressures))
  if overlap_gearing is :locked and reapplies_draining(settings, state, pressures) {
    return :locked_while_draining
  }

  if state.is_turning_forward() {
    if gearing.is_reverse() { return :reverse }
    if overlap_gearing.is_reverse() { return :reverse_overlap }
  }

  for id, kpa in pressures {
    if kpa > 0 and state.packs[id].is_overheated { return :overheated(box.clutches[id].name) }
  }

  none
}

fn reapplies_draining(settings: Controls, state: Rig, pressures: [Kpa]) -> Bool {
  applied(pressures).any(id => settings.pressures[id] == 0 and state.packs[id].is_pressed())
}

// Returns the clutches that these pressures apply, and those whose plates are still pressed.
fn overlapping(state: Rig, pressures: [Kpa]) -> List<ClutchId> {
  require pressures.size == state.packs.size <= gearbox.max_clutches
  claim every id: ClutchId { result.has(id) == could_grip(state, pressures, id) }

  var ids = List<ClutchId>()
  for id, kpa in pressures {
    if kpa > 0 or state.packs[id].is_pressed() { ids.push(id) }
  }

  ids
}

// What holds of any stand, and of any pressures that it's asked for.
spec fn is_request(box: Gearbox, settings: Controls, state: Rig, pressures: [Kpa]) -> Bool {
  pressures.size == box.clutches.size == settings.pressures.size == state.packs.size
    and not box.is_locked(applied(settings.pressures))
}

// What the interlocks never stand in the way of.
pub proof fn what_is_allowed(box: Gearbox, settings: Controls, state: Rig, pressures: [Kpa]) {
  require is_request(box, settings, state, pressures)

  // Pressure can always be let off.
  claim if not is_raised(settings, pressures) { refusal(box, settings, state, pressures) is none }

  // A forward gear is never refused as reverse.
  claim if box.gearing(applied(pressures)) is :gear(exact) and exact.numerator > 0 {
    refusal(box, settings, state, pressures) is not (some(:reverse) | some(:reverse_overlap))
  }

  if not is_raised(settings, pressures) {
    gearbox.releasing_is_safe(box, applied(settings.pressures), applied(pressures))
  }

  if box.gearing(applied(pressures)) is :gear(exact) and exact.numerator > 0 {
    gearbox.forward_stays_forward(box, applied(pressures), exact, overlapping(state, pressures))
  }
}

// What pressures that are accepted never do.
pub proof fn what_is_prevented(box: Gearbox, settings: Controls, state: Rig, pressures: [Kpa]) {
  require is_request(box, settings, state, pressures)
  require refusal(box, settings, state, pressures) is none

  // The gearbox never goes into reverse while the output turns forward, even by a release.
  claim if box.is_reverse(applied(pressures)) and turns_forward(state) {
    box.is_reverse(applied(settings.pressures))
  }

  // An overheated clutch never gets more pressure.
  claim every id, kpa in pressures {
    if state.packs[id].is_overheated { kpa <= settings.pressures[id] }
  }

  if not is_raised(settings, pressures) {
    gearbox.releasing_is_safe(box, applied(settings.pressures), applied(pressures))
  }
}

// What no part of an accepted overlap does. `ids` is any of the clutches that could then grip.
pub proof fn what_no_overlap_does(
  box: Gearbox,
  settings: Controls,
  state: Rig,
  pressures: [Kpa],
  ids: [ClutchId],
) {
  require is_request(box, settings, state, pressures)
  require refusal(box, settings, state, pressures) is none
  require every id in ids { could_grip(state, pressures, id) }

  // While the output turns forward, no pressure is raised if they make reverse, unless the whole
  // overlap is locked, as in a shift between two gears.
  claim if is_raised(settings, pressures) and box.is_reverse(ids) and turns_forward(state) {
    box.is_locked(overlapping(state, pressures))
  }

  // Pulsing can't keep clutches fighting, as a draining clutch never gets its pressure back if they
  // would lock the gearbox. So by the claim above, they can't then reverse a forward output either.
  claim if uses_draining_clutch(settings, state, pressures) { not box.is_locked(ids) }

  // Only the whole overlap is judged, since no part of it can be worse.
  overlap = overlapping(state, pressures)
  if not box.is_locked(overlap) { gearbox.releasing_is_safe(box, overlap, ids) }
}

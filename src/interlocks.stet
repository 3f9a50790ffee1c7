// Decides which pressures are refused, for the real gearbox or for one that's only supposed.
import ./controls { Controls, Kpa, applied, raises_any }
import ./gearbox { ClutchId, Gearbox, Name }
import ./kinematics { output }
import ./pack { cooled_c }
import ./rig { Rig }

pub type Refusal = locked | locked_while_draining | reverse | reverse_overlap | overheated(Name)

Refusal is Shown {
  fn text(self) -> Text {
    match self {
      :locked => "locked: those clutches would lock the gearbox"
      :locked_while_draining =>
        "locked: a clutch is still draining, and the overlap would lock the gearbox"
      :reverse => "reverse: the output is still turning forward"
      :reverse_overlap =>
        "reverse: a clutch has to drain first, as the output is still turning forward, and the "
          + "overlap is reverse while that clutch is still draining"
      :overheated(name) => "overheated: clutch {name} has to cool to {cooled_c} C"
    }
  }
}

// Whether the clutch is set to 0, and its plates are still shown with 1 kPa or more.
pub spec fn is_draining(settings: Controls, state: Rig, id: Int) -> Bool {
  settings.pressures.get(id) is some(0) and state.packs.get(id) is some(pack) and pack.kpa >= 0.5
}

pub fn refusal(box: Gearbox, settings: Controls, state: Rig, pressures: [Kpa]) -> Refusal? {
  require pressures.size == box.clutches.size == settings.pressures.size == state.packs.size

  spec is_raised = any id, kpa in pressures { kpa > settings.pressures[id] }
  spec uses_hot_clutch = any id, kpa in pressures { kpa > 0 and state.packs[id].is_overheated }
  spec uses_draining_clutch = any id, kpa in pressures {
    kpa > 0 and is_draining(settings, state, id)
  }

  spec overlap = overlapping(state, pressures)
  claim if box.is_locked(applied(pressures)) {
    result is some(:locked)
  } else if uses_draining_clutch and box.is_locked(overlap) {
    result is some(:locked_while_draining)
  } else if is_raised and box.is_reverse(applied(pressures)) and state.train.rpm(output) >= 0.5 {
    result is some(:reverse)
  } else if is_raised and box.is_reverse(overlap) and state.train.rpm(output) >= 0.5 {
    result is some(:reverse_overlap)
  } else if is_raised and uses_hot_clutch {
    result is some(:overheated(name)) and any id, clutch in box.clutches {
      clutch.name == name and pressures[id] > 0 and state.packs[id].is_overheated
    }
  } else {
    result is none
  }

  gearing = box.gearing(applied(pressures))
  if gearing is :locked { return :locked }

  // Letting pressure off is how the caller gets out of trouble, so it's always allowed.
  if not raises_any(settings.pressures, pressures) { return none }

  // A shift between two gears has a locked overlap, but only reapplying a clutch can make it last.
  overlap_gearing = box.gearing(overlapping(state, pressures))
  if overlap_gearing is :locked and reapplies_draining(settings, state, pressures) {
    return :locked_while_draining
  }

  if is_turning_forward(state) {
    if gearing.is_reverse() { return :reverse }
    if overlap_gearing.is_reverse() { return :reverse_overlap }
  }

  for id, kpa in pressures {
    if kpa > 0 and state.packs[id].is_overheated { return :overheated(box.clutches[id].name) }
  }

  none
}

fn reapplies_draining(settings: Controls, state: Rig, pressures: [Kpa]) -> Bool {
  applied(pressures).any(id => settings.pressures[id] == 0 and state.packs[id].is_pressed())
}

// Returns the clutches that these pressures apply, and those whose plates are still pressed.
pub fn overlapping(state: Rig, pressures: [Kpa]) -> List<ClutchId> {
  require pressures.size == state.packs.size <= gearbox.max_clutches
  claim every id: ClutchId {
    result.has(id) == (id < pressures.size and (pressures[id] > 0 or state.packs[id].kpa >= 0.5))
  }

  var ids = List<ClutchId>()
  for id, kpa in pressures {
    if kpa > 0 or state.packs[id].is_pressed() { ids.push(id) }
  }

  ids
}

// The output counts as stopped exactly when its speed is shown as 0.
fn is_turning_forward(state: Rig) -> Bool { state.train.rpm(output) >= 0.5 }

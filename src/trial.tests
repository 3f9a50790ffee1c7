// A session beside a model of its gearbox, which works out from the replies what should be refused.
import random
import ./gear_model { GearModel, ModelGearing, shows }
import ./helpers { pick }
import ./scenes { built_unless_locked }
import ./session { Session }
import ./status { Status, status_of }

pub data Trial { session: Session, model: GearModel }

// Returns none if the gear sets lock each other.
pub fn Trial.new(description: Str) -> Trial? {
  (session, model) = (built_unless_locked(description), GearModel(description))
  expect (session is none) == (model.gearing([]) is :locked)
  Trial { session: try session, model }
}

fn with_pressure(pressures: [Int]) -> List<Int> {
  List.filled_by(pressures.size, id => id).filter(id => pressures[id] >= 1)
}

// Returns the clutches whose plates are shown with any pressure.
pub fn gripping(shown: Status) -> List<Int> {
  with_pressure(shown.clutches.map(clutch => clutch.kpa))
}

pub const still_draining = ": a clutch is still draining"
pub const drain_first = ": a clutch has to drain first"

fn Trial.expected_answer(self, before: Status, wanted_kpa: [Int], gearing: ModelGearing) -> Text {
  var is_raised = false, uses_hot_clutch = false, uses_draining_clutch = false
  for id, clutch in before.clutches {
    if wanted_kpa[id] > clutch.set_kpa { is_raised = true }
    if wanted_kpa[id] > 0 and clutch.is_overheated { uses_hot_clutch = true }
    if wanted_kpa[id] > 0 and clutch.set_kpa == 0 and clutch.kpa >= 1 {
      uses_draining_clutch = true
    }
  }

  overlap = @model.gearing(with_pressure(wanted_kpa) + gripping(before))
  if gearing is :locked { return "refused locked" }
  if uses_draining_clutch and overlap is :locked { return "refused locked{still_draining}" }
  if before.output_rpm > 0 {
    if is_raised and gearing.is_reverse() { return "refused reverse" }
    if is_raised and overlap.is_reverse() { return "refused reverse{drain_first}" }
  }

  if is_raised and uses_hot_clutch { "refused overheated" } else { "ok" }
}

// Few combinations of a large gearbox give a gear, so this mostly adds clutches until one does.
pub fn Trial.choose_clutches(self, edit rng: random.Rng) -> List<Int> {
  var ids = List.filled_by(@model.clutches.size, id => id)
  if rng.below(2) == 0 { return ids.filter(_ => rng.below(2) == 0) }

  rng.shuffle(edit ids)
  var chosen = List<Int>()
  for id in ids {
    gearing = @model.gearing(chosen + [id])
    if gearing is not :locked { chosen.push(id) }
    if gearing is :gear(_, _) { break }
  }

  chosen
}

// Tries random pressures on just the chosen clutches, and returns how the stand answered.
pub fn Trial.try_pressures(edit self, edit rng: random.Rng, verb: Str, chosen: [Int]) -> Text {
  gearing = @model.gearing(chosen)
  names = @model.clutches.map(clutch => clutch.name)
  expect shows(@session.answer("ratio {chosen.map(id => names[id]).join(" ")}"), gearing)

  (before, before_text) = (status_of(edit @session), @session.answer("status"))
  var wanted_kpa = List.filled(names.size, 0)
  for id in chosen { wanted_kpa[id] = pick(edit rng, [60, 800, 800, 2000]) }
  settings = List.filled_by(names.size, id => "{names[id]}={wanted_kpa[id]}").join(" ")
  reply = @session.answer("{verb} {settings}")

  expected = @expected_answer(before, wanted_kpa, gearing)
  final_line = reply.lines().last() else ""
  expect final_line.starts_with(expected)
  expect final_line.contains("drain") == expected.contains("drain")
  if expected == "ok" {
    expect shows(final_line, gearing)
  } else {
    expect @session.answer("status") == before_text
  }

  expected
}

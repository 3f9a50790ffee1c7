// What can be wrong with a gearbox.
import ./gearbox { ClutchId, Gearbox }

// A worn lining grips less. It's also thinner, so the piston has further to go before it bites.
pub table Wear | grip: F64 | travel: F64 {
  light        | 0.7       | 1.5
  medium       | 0.45      | 2.0
  heavy        | 0.2       | 3.0
}

pub type Condition = sound | worn(ClutchId, Wear)

pub fn Condition.wear_of(self, id: ClutchId) -> Wear? {
  if self is :worn(clutch, grade) and clutch == id { grade } else { none }
}

pub fn fits(condition: Condition, box: Gearbox) -> Bool {
  if condition is :worn(id, _) { id < box.clutches.size } else { true }
}

// Lists every condition in which one of the gearbox's clutches is worn.
pub fn faults(box: Gearbox) -> List<Condition> {
  claim result.size == Wear.all.size * box.clutches.size
  claim every condition in result { condition is :worn(_, _) and fits(condition, box) }
  claim every id: ClutchId {
    every grade: Wear {
      if id < box.clutches.size { result.has(:worn(id, grade)) }
    }
  }

  var found = List<Condition>()
  for id in 0..box.clutches.size {
    for grade in Wear.all { found.push(:worn(id, grade)) }
  }

  found
}

// Works out which clutches could be worn, from which runs flared or slipped.
//
// Each run is replayed as it would have gone in every condition that's still possible, and a
// condition is dropped if its symptoms would have been different. So a flare that comes from low
// pressure or a heavy load blames nobody, and a gentle shift clears nobody.
import ./controls { Controls }
import ./gearbox { ClutchId, Gearbox }
import ./rig { Report, Rig, RunMs }
import ./wear { Condition, Wear }

pub data Symptoms { has_flared: Bool, has_slipped: Bool }

pub fn symptoms(report: Report) -> Symptoms {
  Symptoms {
    has_flared: report.findings.flare is not none,
    has_slipped: report.findings.slip_rpm is not none,
  }
}

pub type Diagnosis { pub readonly possible: List<Condition> }

pub type Verdict = sound | worn | undecided

pub fn Diagnosis.new(box: Gearbox) -> Diagnosis {
  Diagnosis { possible: wear.faults(box) + [:sound] }
}

// Takes account of a run that began at `start`. It isn't told the gearbox's real condition.
pub fn Diagnosis.observe(
  edit self,
  seen: Symptoms,
  start: Rig,
  box: Gearbox,
  settings: Controls,
  duration_ms: RunMs,
) {
  claim every condition: Condition {
    @possible.has(condition)
      == ((old @possible).has(condition)
        and symptoms(rig.run(start, box, condition, settings, duration_ms).report) == seen)
  }

  @possible.retain(
    condition => symptoms(rig.run(start, box, condition, settings, duration_ms).report) == seen
  )
}

pub fn Diagnosis.verdict(self) -> Verdict {
  claim every truth in @possible {
    if truth is :sound { result is not :worn } else { result is not :sound }
  }

  if not @possible.has(:sound) { return :worn }
  if @possible.all(condition => condition is :sound) { :sound } else { :undecided }
}

// Returns the grades of wear that the clutch could have. It's a suspect if there are any.
pub fn Diagnosis.grades(self, id: ClutchId) -> List<Wear> {
  claim every grade: Wear { result.has(grade) == @possible.has(:worn(id, grade)) }

  Wear.all.filter(grade => @possible.has(:worn(id, grade)))
}

// Works out which clutches could be worn, from which runs flared or slipped.
//
// Each run is replayed as it would have gone in every condition that's still possible, and a
// condition is dropped if its symptoms would have been different. So a flare that comes from low
// pressure or a heavy load blames nobody, and a gentle shift clears nobody.
import ./controls { Controls }
import ./gearbox { ClutchId, Gearbox }
import ./rig { Report, Rig, RunMs }
import ./wear { Condition, Wear }

pub data Symptoms { has_flared: Bool, has_slipped: Bool }

pub fn symptoms(report: Report) -> Symptoms {
  Symptoms {
    has_flared: report.findings.flare is not none,
    has_slipped: report.findings.slip_rpm is not none,
  }
}

// One run: what the gearbox was given, and what it showed.
pub data Observation { settings: Controls, duration_ms: RunMs, seen: Symptoms }

// Takes a gearbox in this condition through all the runs, and returns the state that it ends in.
// Returns none if it would have shown other symptoms in any of them.
pub spec fn replay(start: Rig, box: Gearbox, condition: Condition, runs: [Observation]) -> Rig? {
  last = runs.last() else return start
  before = try replay(start, box, condition, runs[..runs.size - 1])
  finished = rig.run(before, box, condition, last.settings, last.duration_ms)
  if symptoms(finished.report) == last.seen { finished.rig } else { none }
}

pub type Diagnosis {
  pub readonly possible: List<Condition>,
  pub readonly box: ProofOnly<Gearbox>,
  pub readonly start: ProofOnly<Rig>,
  pub readonly runs: ProofOnly<List<Observation>> = proof_only([]),
}
  // The possible conditions are exactly those that would have shown what was seen in every run.
  claim every condition: Condition {
    @possible.has(condition)
      == (wear.fits(condition, @box) and replay(@start, @box, condition, @runs) is not none)
  }

pub type Verdict = sound | worn | undecided

pub fn Diagnosis.new(box: Gearbox, start: Rig) -> Diagnosis {
  Diagnosis {
    possible: wear.faults(box) + [:sound],
    box: proof_only(box),
    start: proof_only(start),
  }
}

// Takes account of a run that began at `start`. It isn't told the gearbox's real condition.
pub fn Diagnosis.observe(edit self, box: Gearbox, start: Rig, run: Observation) {
  proved require identical(box, @box)

  @possible.retain(
    condition => symptoms(rig.run(start, box, condition, run.settings, run.duration_ms).report)
      == run.seen
  )
  @runs = proof_only(@runs + [run])
}

pub fn Diagnosis.verdict(self) -> Verdict {
  claim every truth in @possible {
    if truth is :sound { result is not :worn } else { result is not :sound }
  }

  if not @possible.has(:sound) { return :worn }
  if @possible.all(condition => condition is :sound) { :sound } else { :undecided }
}

// Returns the grades of wear that the clutch could have. It's a suspect if there are any.
pub fn Diagnosis.grades(self, id: ClutchId) -> List<Wear> {
  claim every grade: Wear { result.has(grade) == @possible.has(:worn(id, grade)) }

  Wear.all.filter(grade => @possible.has(:worn(id, grade)))
}

// Works out which clutches could be worn, from which runs flared or slipped.
//
// Each condition that's still possible has a gearbox of its own, which is given every run, and is
// dropped when its symptoms differ from the real one's. So a flare that comes from low pressure or
// a heavy load blames nobody, and a gentle shift clears nobody. These gearboxes have no interlocks,
// since they get whatever the real stand accepted.
import ./controls { Controls }
import ./gearbox { ClutchId, Gearbox }
import ./rig { Report, Rig, RunMs }
import ./wear { Condition, Wear }

pub data Symptoms { has_flared: Bool, has_slipped: Bool }

pub fn symptoms(report: Report) -> Symptoms {
  Symptoms {
    has_flared: report.findings.flare is not none,
    has_slipped: report.findings.slip_rpm is not none,
  }
}

// One run: what the gearbox was given, and what it showed.
pub data Observation { settings: Controls, duration_ms: RunMs, seen: Symptoms }

// Takes a gearbox in this condition through all the runs, and returns the state that it ends in.
// Returns none if it would have shown other symptoms in any of them.
pub spec fn replay(start: Rig, box: Gearbox, condition: Condition, runs: [Observation]) -> Rig? {
  last = runs.last() else return start
  before = try replay(start, box, condition, runs[..runs.size - 1])
  finished = rig.run(before, box, condition, last.settings, last.duration_ms)
  if symptoms(finished.report) == last.seen { finished.rig } else { none }
}

// A condition that fits so far, and the state that a gearbox in that condition would be in by now.
// The state is frozen because each run copies the stand.
pub data Candidate { condition: Condition, state: Frozen<Rig> }

pub type Diagnosis {
  pub readonly candidates: List<Candidate>,
  pub readonly box: ProofOnly<Gearbox>,
  pub readonly start: ProofOnly<Rig>,
  pub readonly runs: ProofOnly<List<Observation>> = proof_only([]),
}
  // The possible conditions are exactly those that would have shown what was seen in every run.
  claim every condition: Condition {
    @is_possible(condition)
      == (wear.fits(condition, @box) and replay(@start, @box, condition, @runs) is not none)
  }
  claim every candidate in @candidates {
    identical(replay(@start, @box, candidate.condition, @runs), some(candidate.state.value))
  }
  // However long the session, there's at most one gearbox for each condition.
  claim @candidates.size <= 1 + Wear.all.size * @box.clutches.size

pub type Verdict = sound | worn | undecided

pub fn Diagnosis.new(box: Gearbox, start: Rig) -> Diagnosis {
  state = Frozen.of(copy start)
  conditions = wear.faults(box) + [:sound]
  Diagnosis {
    candidates: conditions.map(condition => Candidate { condition, state }),
    box: proof_only(box),
    start: proof_only(start),
  }
}

// Takes account of a run. It isn't told the gearbox's real condition or state.
pub fn Diagnosis.observe(edit self, box: Gearbox, run: Observation) {
  proved require identical(box, @box)

  @candidates = @candidates.filter_map(candidate => {
    finished =
      rig.run(candidate.state.value, box, candidate.condition, run.settings, run.duration_ms)
    if symptoms(finished.report) != run.seen { return none }
    Candidate { condition: candidate.condition, state: Frozen.of(finished.rig) }
  })

  @runs = proof_only(@runs + [run])
}

pub fn Diagnosis.is_possible(self, condition: Condition) -> Bool {
  @candidates.any(candidate => candidate.condition == condition)
}

pub fn Diagnosis.verdict(self) -> Verdict {
  claim (result is :worn) == not @is_possible(:sound)
  claim (result is :sound)
    == every condition: Condition { @is_possible(condition) == (condition is :sound) }

  if not @is_possible(:sound) { return :worn }
  if @candidates.all(candidate => candidate.condition is :sound) { :sound } else { :undecided }
}

// Returns the grades of wear that the clutch could have. It's a suspect if there are any.
pub fn Diagnosis.grades(self, id: ClutchId) -> List<Wear> {
  claim every grade: Wear { result.has(grade) == @is_possible(:worn(id, grade)) }

  Wear.all.filter(grade => @is_possible(:worn(id, grade)))
}

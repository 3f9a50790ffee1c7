// Works out the steps that test one clutch. It only proposes them, and `rehearsal` decides.
//
// A probe is a stall test. The motor turns just fast enough for a slip to be reported, and a gear
// is selected with one clutch held back, so it slips. Then that clutch gets full pressure. The more
// worn it is, the longer it takes to stop the slip. So a short run at the right moment slips with
// some wears and not with others. At such a low speed, it makes hardly any heat.
import ./controls { Kpa, LoadNm, MotorRpm, OilC, max_kpa }
import ./diagnosis { Symptoms }
import ./draft { Draft, run_all }
import ./gearbox { ClutchId, Gearbox }
import ./pack { fill_factor }
import ./rehearsal { Model, Step }
import ./rig { RunMs, max_run_ms }

// A slip is only reported after a second. At this pressure, a clutch takes nearly three to fill at
// 80 °C. Using most of that time lets a heavy gear train come up to speed.
const held_back_kpa = 1
const longest_held_back_ms = 2500

// At full pressure, each grade of wear fills at least 20 ms later than the one before, in any oil.
const glance_ms = 10
const longest_watch_ms = 2000

pub data Probe { clutch: ClutchId, gear: List<ClutchId>, motor_rpm: MotorRpm, load_nm: LoadNm }

// Completes a round that `preparation` has got ready. Returns steps that end at rest, and rule out
// some of the models whichever is the real one, or none if this probe can't tell the models apart.
pub fn Probe.stall_test(self, box: Gearbox, take round: Draft, oil_c: OilC) -> List<Step>? {
  round.set(:motor(@motor_rpm))
  round.set(:pressure(@pressures(box, held_back_kpa)))

  // The stand is stopped after the first run that tells anything, since that may settle it.
  if not differ(round.run(box, held_back_ms(oil_c))) {
    round.set(:pressure(@pressures(box, max_kpa)))
    alike_ms = try time_alike(box, round.models)
    if alike_ms > 0 { _ = round.run(box, alike_ms) }
    _ = round.run(box, glance_ms)
  }

  stopped(box, round)
}

// Returns the round's steps, followed by those that bring the stand to rest.
fn stopped(box: Gearbox, take round: Draft) -> List<Step> {
  round.set(:motor(0))
  round.set(:pressure(List.filled(box.clutches.size, Kpa(0))))
  round.ending_with_wait(round.time_until(box, max_run_ms, model => model.is_at_rest()))
}

// Hot oil fills the clutch sooner, so it can't be held back for as long.
fn held_back_ms(oil_c: OilC) -> RunMs {
  scaled_ms = (F64(longest_held_back_ms) * fill_factor(oil_c)).floor()
  min(scaled_ms.to_int() else panic("a fill takes a finite time"), longest_held_back_ms)
}

fn Probe.pressures(self, box: Gearbox, kpa: Kpa) -> List<Kpa> {
  List.filled_by(box.clutches.size, id => {
    if id == @clutch { kpa } else if @gear.has(ClutchId(id)) { Kpa(max_kpa) } else { Kpa(0) }
  })
}

fn differ(seen: [Symptoms]) -> Bool { seen.any(other => other != seen[0]) }

// Returns how long the models would all show the same symptoms, or none if they go on doing so.
fn time_alike(box: Gearbox, take models: List<Model>) -> Int? {
  for elapsed_ms in 0..longest_watch_ms by glance_ms {
    seen = run_all(edit models, box, glance_ms)
    if differ(seen) { return elapsed_ms }
    if not seen[0].has_slipped { break }
  }

  none
}

// Describing a gearbox, and the ratios that follow.
import random
import ./gear_model { random_description, shows }
import ./trial { Trial }

test "any gearbox's chart has just the model's gears that have no clutch to spare" (seed: u64) {
  set_time_limit(120s)
  var rng = random.new(seed)
  var trial = Trial(random_description(edit rng, max_clutches: 6)) else return
  var combinations: List<List<Int>> = [[]]
  for id in 0..trial.model.clutches.size { combinations += combinations.map(ids => ids + [id]) }
  gears = combinations.filter(ids => trial.model.gearing(ids) is :gear(_, _))
  needed = gears.filter(ids => gears.count(other => other.all(id => ids.has(id))) == 1)

  chart = trial.session.answer("chart")
  expect chart.lines().size == needed.size + 1
  for ids in needed {
    names = ids.map(id => trial.model.clutches[id].name).join(",")
    expect chart.lines().first_where(line => line.ends_with("clutches={names}")) is some(line)
      and shows(line, trial.model.gearing(ids))
  }
}

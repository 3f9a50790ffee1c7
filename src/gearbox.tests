// Describing a gearbox, and the ratios that follow.
import random
import ./gear_model { random_description, shows }
import ./helpers { eight_speed, gear_set, three_speed }
import ./scenes { described, first_reply, given }
import ./session { Session }
import ./trial { Trial }

test "a bad gear set is explained" {
  expect first_reply("gearset single sun a 70 ring input 70 carrier output")
    == "error a ring needs more teeth than its sun\n"
  expect first_reply("gearset single sun a 30 ring a 70 carrier output")
    == "error each part needs a different shaft\n"
  expect first_reply("gearset single sun a {each("0", "251", "3.5", "-1")} ring b 70 carrier c")
    == "error teeth must be a whole number from 1 to 250\n"
  expect first_reply("gearset single sun a=b 30 ring b 70 carrier c")
    == "error a name has 1 to 32 letters, digits, _ or -\n"
  expect first_reply("gearset triple sun a 30 ring b 70 carrier c").starts_with("error usage: ")
}

test "a gearbox has up to six gear sets, each of which may bring three shafts" {
  var session = Session()
  for i in 0..6 {
    expect session.answer("gearset double sun s{i} 30 ring r{i} 70 carrier c{i}") == "ok\n"
  }

  expect session.answer(gear_set) == "error a gearbox can have at most 6 gear sets\n"
}

test "a bad clutch is explained" {
  var session = described(three_speed)
  expect session.answer("clutch low holds sun 100") == "error clutch low is named twice\n"
  expect session.answer("clutch x holds snu 100") == "error no gear set has a shaft named snu\n"
  expect session.answer("clutch x holds case 100") == "error each part needs a different shaft\n"
  expect session.answer("ratio forward x") == "error there is no clutch named x\n"
  for i in 4..12 { given(edit session, "clutch spare{i} holds sun 100") }
  expect session.answer("clutch x holds sun 100")
    == "error a gearbox can have at most 12 clutches\n"
}

test "a combination is a gear, neutral or locked" {
  var session = described(three_speed)
  expect session.answer("ratio forward low") == "ok ratio=59/24\n"
  expect session.answer("ratio {each("", "forward", "low")}") == "ok ratio=neutral\n"
  expect session.answer("ratio {each("forward direct band", "band low")}") == "ok ratio=locked\n"
}

test "the three-speed's chart has Simpson's ratios" {
  var session = described(three_speed)
  expect session.answer("chart") == """
    gear ratio=59/24 about=2.458 clutches=forward,low
    gear ratio=35/24 about=1.458 clutches=forward,band
    gear ratio=1/1 about=1.000 clutches=forward,direct
    gear ratio=-24/11 about=-2.182 clutches=direct,low
    ok

    """
}

// The decimals are the ratios of the ZF 8HP70.
test "the eight-speed's chart has its maker's ratios" {
  var session = described(eight_speed)
  expect session.answer("chart") == """
    gear ratio=108/23 about=4.696 clutches=A,B,C
    gear ratio=72/23 about=3.130 clutches=A,B,E
    gear ratio=162/77 about=2.104 clutches=B,C,E
    gear ratio=5/3 about=1.667 clutches=B,D,E
    gear ratio=8826/6871 about=1.285 clutches=B,C,D
    gear ratio=1/1 about=1.000 clutches=C,D,E
    gear ratio=120/143 about=0.839 clutches=A,C,D
    gear ratio=2/3 about=0.667 clutches=A,D,E
    gear ratio=-1744/529 about=-3.297 clutches=A,B,D
    ok

    """
}

test "gear sets that lock each other can't be built" {
  var session = described("""
    gearset single sun case 30 ring input 70 carrier output
    gearset single sun case 31 ring input 70 carrier output
    """)
  expect session.answer("build") == "error the gear sets are locked even with no clutch applied\n"
}

test "any gearbox's chart has just the model's gears that have no clutch to spare" (seed: u64) {
  set_time_limit(120s)
  var rng = random.new(seed)
  var trial = Trial(random_description(edit rng, max_clutches: 6)) else return
  var combinations: List<List<Int>> = [[]]
  for id in 0..trial.model.clutches.size { combinations += combinations.map(ids => ids + [id]) }
  gears = combinations.filter(ids => trial.model.gearing(ids) is :gear(_, _))
  needed = gears.filter(ids => gears.count(other => other.all(id => ids.has(id))) == 1)

  chart = trial.session.answer("chart")
  expect chart.lines().size == needed.size + 1
  for ids in needed {
    names = ids.map(id => trial.model.clutches[id].name).join(",")
    expect chart.lines().first_where(line => line.ends_with("clutches={names}")) is some(line)
      and shows(line, trial.model.gearing(ids))
  }
}

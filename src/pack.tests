import ./controls { max_kpa, max_oil_c }

// Each grade of wear, with the time that it takes to fill at 800 kPa.
const book_ms: List<(Wear?, Int)> = [(none, 100), (:light, 150), (:medium, 200), (:heavy, 300)]

// The exact time is `standard_ms * sqrt(800 / kpa) * 120 / (oil_c + 40)`. Squaring it keeps this to
// whole numbers.
fn is_long_enough(ms: Int, standard_ms: Int, kpa: Kpa, oil_c: OilC) -> Bool {
  (ms * (oil_c + 40)).pow(2) * kpa >= (standard_ms * 120).pow(2) * 800
}

fn is_rounded_up(ms: Int, standard_ms: Int, kpa: Kpa, oil_c: OilC) -> Bool {
  is_long_enough(ms, standard_ms, kpa, oil_c)
    and not is_long_enough(ms - 1, standard_ms, kpa, oil_c)
}

// Returns the delay that the pack reports, which has to be the time that it really took.
fn fill_delay_ms(take pack: Pack, kpa: Kpa, grade: Wear?, oil_c: OilC) -> Int {
  var ms = 0
  while not pack.is_filled() {
    pack.feed(kpa, grade, oil_c)
    ms += 1
  }

  expect pack.fill_ms == ms
  ms
}

test "at every pressure and wear, a fill from empty takes the exact time, rounded up" {
  (grade, standard_ms) = each(book_ms)
  var drained = Pack()
  for _ in 0..1000 { drained.feed(800, grade, 80) }
  for _ in 0..1000 { drained.feed(0, grade, 80) }
  empty = each(Pack(), drained)

  var wrong_kpa = List<Kpa>()
  for kpa in 1..=max_kpa {
    ms = fill_delay_ms(empty, kpa, grade, 80)
    if not is_rounded_up(ms, standard_ms, kpa, 80) { wrong_kpa.push(kpa) }
  }

  expect wrong_kpa == []
}

test "in every oil, a fill takes the exact time, rounded up, and is no shorter than in warmer oil" {
  set_time_limit(120s)
  (grade, standard_ms) = each(book_ms)
  var wrong = List<(Kpa, OilC)>()
  for kpa in 1..=max_kpa {
    var warmer_ms = 0
    for oil_c in reverse 0..max_oil_c + 1 {
      ms = fill_delay_ms(Pack(), kpa, grade, oil_c)
      if ms < warmer_ms or not is_rounded_up(ms, standard_ms, kpa, oil_c) {
        wrong.push((kpa, oil_c))
      }

      warmer_ms = ms
    }
  }

  expect wrong == []
}

test "the oil has no effect on grip, on the plates' pressure or on the piston's return" {
  oil_c = each(0, 150)
  var usual = Pack()
  while not usual.is_filled() { usual.feed(800, none, 80) }

  var other = copy usual
  for kpa in [800, 200, 0] {
    for _ in 0..500 {
      usual.feed(kpa, none, 80)
      other.feed(kpa, none, oil_c)
      expect other.capacity(1000, none) == usual.capacity(1000, none)
      expect other.kpa == usual.kpa and other.stroke == usual.stroke
    }
  }

  expect other.is_empty()
}

// A pack that's rated at 1000 N·m takes 400 J to warm by a degree.
test "a pack is overheated from 200 C until it's down to 120 C" {
  var pack = Pack()
  pack.warm(400.0 * 119.9, 1000, 80)
  expect not pack.is_overheated
  pack.warm(400.0 * 0.2, 1000, 80)
  expect pack.is_overheated

  var cooling_time_ms = 0
  while pack.is_overheated {
    pack.warm(0.0, 1000, 80)
    cooling_time_ms += 1
  }

  // It goes from 120.1 to 40 degrees above the oil, with a time constant of 30 s.
  expect (F64(cooling_time_ms) - 30_000.0 * (120.1 / 40.0).ln()).abs() < 5.0
  pack.warm(400.0 * 79.9, 1000, 80)
  expect not pack.is_overheated
}

test "a pack cools in the time that it predicts" {
  (goal_c, oil_c) = each((120.0, 80), (120.0, 0), (120.0, 119), (160.0, 150))
  var pack = Pack()
  pack.warm(400.0 * each(0.0, 41.0, 781.0, 1e6), 1000, oil_c)
  predicted_ms = pack.time_to_cool_ms(goal_c, oil_c)
  var elapsed_ms = 0.0
  while pack.temperature_c > goal_c {
    pack.warm(0.0, 1000, oil_c)
    elapsed_ms += 1.0
  }

  expect (predicted_ms - elapsed_ms).abs() < 10.0
}

test "an overheated pack only stays so in oil at 120 C or more" {
  oil_c = each(0, 119, 120, 150)
  var pack = Pack()
  pack.warm(400.0 * 130.0, 1000, oil_c)
  for _ in 0..30 * 60_000 { pack.warm(0.0, 1000, oil_c) }
  expect pack.is_overheated == (oil_c >= 120)
}

// Subnormal floats would slow every later run. Left alone, a temperature reaches them in six hours.
test "hours in oil at 0 C don't leave a subnormal temperature" {
  var pack = Pack()
  for _ in 0..7 * 3_600_000 { pack.warm(0.0, 1000, 0) }
  expect 1e-100 < pack.temperature_c < 1e-9
}

test "a pack counts an overheating each time that it's marked, and not while it stays hot" {
  var pack = Pack()
  for count in 1..=2 {
    for _ in 0..2 { pack.warm(400.0 * 130.0, 1000, 80) }
    while pack.is_overheated { pack.warm(0.0, 1000, 80) }
    expect pack.overheatings == count
  }
}

test "light, medium and heavy wear leave 70%, 45% and 20% of the grip" {
  grips: List<(Wear?, F64)> = [(none, 1000.0), (:light, 700.0), (:medium, 450.0), (:heavy, 200.0)]
  ((grade, standard_nm), kpa) = (each(grips), each(400, 800))
  var pack = Pack()
  for _ in 0..2000 { pack.feed(kpa, grade, 80) }
  expect (pack.capacity(1000, grade) - standard_nm * F64(kpa) / 800.0).abs() < 0.001
}

// Parses the lines that callers send. Every number's range is checked here.
import ./controls {
  Kpa, Limits, LoadNm, MotorRpm, OilC, max_kpa, max_load_nm, max_motor_rpm, max_oil_c, standard_kpa,
}
import ./gearbox { ClutchPlan, GearSetPlan, Name, max_name_size, max_rating }
import ./kinematics { Pinions, max_teeth }
import ./rig { RunMs, max_run_ms }
import ./wear { Wear }

const default_limits: Limits = Limits { motor_rpm: 2000, load_nm: 150 }

pub type Command =
  | gear_set(GearSetPlan)
  | clutch(ClutchPlan)
  | ratio(List<Name>)
  | chart
  | build
  | operate(Operation)
  | test(Limits)
  | help

// A command that does one thing to a built gearbox.
pub type Operation =
  | motor(MotorRpm)
  | load(LoadNm)
  | oil(OilC)
  | pressure(List<Setting>)
  | shift(List<Setting>)
  | run(RunMs)
  | trace
  | status
  | wear(clutch: Name, grade: Wear)
  | wear_secretly
  | repair
  | diagnose
  | inspect

pub data Setting { clutch: Name, kpa: Kpa }

table Verb | usage: Str {
  gearset  | "gearset single|double sun SHAFT TEETH ring SHAFT TEETH carrier SHAFT"
  clutch   | "clutch NAME joins SHAFT SHAFT NM, or clutch NAME holds SHAFT NM"
  ratio    | "ratio [CLUTCH ...]"
  chart    | "chart"
  build    | "build"
  motor    | "motor RPM"
  load     | "load NM"
  oil      | "oil C"
  pressure | "pressure CLUTCH=KPA ..."
  shift    | "shift [CLUTCH[=KPA] ...]"
  run      | "run MS"
  trace    | "trace"
  status   | "status"
  wear     | "wear CLUTCH light|medium|heavy, or wear secret, or wear none"
  diagnose | "diagnose"
  test     | "test [RPM NM]"
  inspect  | "inspect"
  help     | "help"
  quit     | "quit"
}

pub fn usages() -> List<Text> { Verb.all.map(verb => Text(verb.usage)) }

pub type SyntaxError =
  | unknown_command
  | usage(Text)
  | bad_name
  | bad_number(what: Text, low: Int, high: Int)

SyntaxError is Shown {
  fn text(self) -> Text {
    match self {
      :unknown_command => "unknown command, try help"
      :usage(usage) => "usage: {usage}"
      :bad_name => "a name has 1 to {max_name_size} letters, digits, _ or -"
      :bad_number(what, low, high) => "{what} must be a whole number from {low} to {high}"
    }
  }
}

fn words_of(line: Str) -> List<Str> {
  (code, _) = line.cut('#')
  code.words().list()
}

pub fn is_quit(line: Str) -> Bool { words_of(line) is ["quit"] }

// Returns none for a line with nothing but a comment or white space.
pub fn parse(line: Str) -> Command? {
  words = words_of(line)
  verb = Verb.from_name(try words.first()) else fail SyntaxError.unknown_command
  parse_arguments(verb, words[1..]) else fail SyntaxError.usage(verb.usage)
}

// Returns none if the words don't have the shape that the verb's usage shows.
fn parse_arguments(verb: Verb, words: [Str]) -> Command? {
  match (verb, words) {
    (:gearset, [pinions, "sun", sun, sun_teeth, "ring", ring, ring_teeth, "carrier", carrier]) => {
      :gear_set(GearSetPlan {
        pinions: try Pinions.from_name(pinions),
        sun: parse_name(sun),
        sun_teeth: parse_number(sun_teeth, "teeth", 1, max_teeth),
        ring: parse_name(ring),
        ring_teeth: parse_number(ring_teeth, "teeth", 1, max_teeth),
        carrier: parse_name(carrier),
      })
    }
    (:clutch, [name, "joins", from, to, rating]) => :clutch(parse_clutch(name, from, to, rating))
    (:clutch, [name, "holds", from, rating]) => :clutch(parse_clutch(name, from, "case", rating))
    (:ratio, _) => :ratio(words.map(word => parse_name(word)))
    (:chart, []) => :chart
    (:build, []) => :build
    (:motor, [rpm]) => :operate(:motor(parse_speed(rpm)))
    (:load, [nm]) => :operate(:load(parse_load(nm)))
    (:oil, [degrees]) => :operate(:oil(parse_number(degrees, "a temperature", 0, max_oil_c)))
    (:pressure, [_, ..]) if words.all(word => word.has('=')) =>
      :operate(:pressure(words.map(word => parse_setting(word))))
    (:shift, _) => :operate(:shift(words.map(word => parse_setting(word))))
    (:run, [ms]) => :operate(:run(parse_number(ms, "a time", 1, max_run_ms)))
    (:trace, []) => :operate(:trace)
    (:status, []) => :operate(:status)
    (:wear, [name, grade]) => :operate(:wear(parse_name(name), try Wear.from_name(grade)))
    (:wear, ["secret"]) => :operate(:wear_secretly)
    (:wear, ["none"]) => :operate(:repair)
    (:diagnose, []) => :operate(:diagnose)
    (:test, []) => :test(default_limits)
    (:test, [rpm, nm]) => :test(Limits { motor_rpm: parse_speed(rpm), load_nm: parse_load(nm) })
    (:inspect, []) => :operate(:inspect)
    (:help, []) => :help
    else => none
  }
}

fn parse_clutch(name: Str, from: Str, to: Str, rating: Str) -> ClutchPlan {
  ClutchPlan {
    name: parse_name(name),
    from: parse_name(from),
    to: parse_name(to),
    rating: parse_number(rating, "a rating", 1, max_rating),
  }
}

fn parse_setting(word: Str) -> Setting {
  (name, value) = word.cut('=')
  kpa = if value is some(digits) {
    parse_number(digits, "a pressure", 0, max_kpa)
  } else {
    standard_kpa
  }

  Setting { clutch: parse_name(name), kpa }
}

fn parse_speed(word: Str) -> MotorRpm { parse_number(word, "a speed", 0, max_motor_rpm) }

fn parse_load(word: Str) -> LoadNm { parse_number(word, "a load", 0, max_load_nm) }

fn parse_name(word: Str) -> Name { Name.of(word) else fail SyntaxError.bad_name }

fn parse_number(word: Str, what: Str, low: Int, high: Int) -> Int {
  claim if succeeds { low <= result <= high }

  if word.to_int() is some(number) and low <= number <= high { return number }
  fail SyntaxError.bad_number(what, low, high)
}

// The one way in which tests set their scenes. Any step that goes wrong fails the test.
import random
import ./helpers { lines_of, pick, three_speed }
import ./session { Session }
import ./stand { Stand }
import ./wear { Wear }

// This leaves the three-speed at rest, with `forward` overheated.
pub const overheat_forward =
  "motor 3000; load 2000; shift forward=200 direct; run 3000; motor 0; shift"

fn is_accepted(reply: Str) -> Bool {
  reply.lines().all(line => not line.starts_with("error") and not line.starts_with("refused"))
    and (reply.lines().last() else "ok").starts_with("ok")
}

// Sends commands that have to succeed, with `;` or a newline between them.
pub fn given(edit session: Session, commands: Str) {
  for line in commands.replace(";", "\n").lines() { expect is_accepted(session.answer(line)) }
}

// Sends a command that has to succeed unless the interlocks refuse it, and returns the reply.
pub fn attempt(edit session: Session, line: Str) -> Text {
  reply = session.answer(line)
  expect is_accepted(reply) or reply.starts_with("refused ")
  reply
}

pub fn described(description: Str) -> Session {
  var session = Session()
  given(edit session, description)
  session
}

// Builds the gearbox, and then sends the commands.
pub fn built(description: Str, commands: Str = "") -> Session {
  described("{description}\nbuild\n{commands}")
}

// Returns none if the gear sets lock each other, as random ones may.
pub fn built_unless_locked(description: Str) -> Session? {
  var session = described(description)
  reply = session.answer("build")
  if reply == "error the gear sets are locked even with no clutch applied\n" { return none }
  expect reply == "ok\n"
  session
}

pub fn stand_of(session: Session) -> read Stand {
  :built(bench) = session else panic("the gearbox isn't built")
  bench
}

pub fn clutch_names(session: Session) -> List<Text> {
  stand_of(session).box.clutches.map(clutch => Text(clutch.name))
}

// Returns a `wear` command for each condition that the gearbox can be in.
pub fn wear_commands(session: Session) -> List<Text> {
  clutch_names(session).flat_map(name => Wear.all.map(grade => "wear {name} {grade.name}"))
    + ["wear none"]
}

pub fn first_reply(line: Str) -> Text {
  var session = Session()
  session.answer(line)
}

pub fn in_top_gear() -> Session {
  built(
    three_speed,
    "motor 2500; load 100; shift forward low; shift forward band; shift forward direct",
  )
}

// Works the stand hard, which may overheat a clutch and rule out some wears, and then lets it
// slow down, which usually brings it to rest.
pub fn abuse(edit session: Session, edit rng: random.Rng) {
  gears = lines_of(session.answer("chart"), "gear ")
  if gears.is_empty() { return }

  (_, clutches) = pick(edit rng, gears).cut_text("clutches=")
  names = (clutches else panic("a gear lists its clutches")).split(',').filter(name => name != "")
  settings = names.map(name => "{name}={pick(edit rng, [50, 200, 800])}").join(" ")
  given(edit session, "motor {pick(edit rng, [500, 3000])}; load {pick(edit rng, [100, 2000])}")

  // An earlier call may have overheated one of these clutches.
  _ = attempt(edit session, "shift {settings}")
  given(edit session, "motor 0; load {pick(edit rng, [0, 10_000, 10_000])}; shift")
}

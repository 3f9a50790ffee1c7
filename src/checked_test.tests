// Runs `test` for the tests, checking its rules on the way.
import ./helpers { field, lines_of }
import ./session { Session }
import ./status { Status, status_of }

// Returns the commands that the reply to a test lists.
pub fn steps_of(reply: Str) -> List<Text> {
  lines_of(reply, "step ").map(line => Text(line.trim_prefix("step ")))
}

fn is_settled(diagnosis: Str) -> Bool {
  diagnosis == "ok verdict=sound\n"
    or (diagnosis.lines().size == 2 and diagnosis.ends_with("worn\n") and not diagnosis.has(','))
}

// Runs a test, and sends its steps by hand to a copy of the session, checking each rule of a test
// that shows in the replies. Returns what follows the steps.
pub fn checked_test(edit session: Session, rpm: Int, nm: Int) -> Text {
  var by_hand = copy session
  first = status_of(edit session)
  reply = session.answer("test {rpm} {nm}")

  var record = "", spent_ms = 0
  for step in steps_of(reply) {
    before = status_of(edit by_hand)
    if is_settled(by_hand.answer("diagnose")) { expect record != "" and is_stopping(step) }

    answer = by_hand.answer(step).lines().map(line => "{line}\n")
    expect answer[answer.size - 1].starts_with("ok")
    record.add("step {step}\n" + answer[..answer.size - 1].join(""))
    if step.strip_prefix("run ") is some(ms) {
      spent_ms += ms.to_int() else panic("a run has a time")
      expect before.motor_rpm <= rpm and before.load_nm <= nm
      check_heat(before, answer.join(""))
    }

    if step.starts_with("oil ") { expect first.oil_c > 80 }
    check_oil(status_of(edit by_hand), first.oil_c)
  }

  expect spent_ms <= 600_000
  for query in ["status", "trace", "diagnose"] {
    expect session.answer(query) == by_hand.answer(query)
  }

  last = status_of(edit session)
  expect last.is_at_rest() and last.load_nm == first.load_nm and last.oil_c == first.oil_c
  result = reply.strip_prefix(record) else panic("the record isn't what the steps answer by hand")
  unused = lines_of(result, "unused clutch=").map(line => "{line}\n").join("")
  expect result == unused + session.answer("diagnose")
  result
}

fn is_stopping(step: Str) -> Bool {
  match step.words().list() {
    ["motor", "0"] | ["load", _] | ["oil", _] | ["run", _] => true
    ["pressure", ..] => step.count("=") == step.count("=0")
    else => false
  }
}

// The oil is never above the caller's, and only below it while the stand is at rest.
fn check_oil(shown: Status, callers_c: Int) {
  expect shown.oil_c == callers_c or (shown.oil_c < callers_c and shown.is_at_rest())
}

// Only a clutch that was already overheated may be hot in a run.
fn check_heat(before: Status, report: Str) {
  for clutch in before.clutches.filter(clutch => not clutch.is_overheated) {
    expect not report.contains("overheated clutch={clutch.name}\n")
    expect not report.contains("cooled=")
    expect (field(report, "heat clutch={clutch.name} ", "peak_c") else 0) <= 200
  }
}

pub fn blames(clutch: Str, grade: Str) -> Text {
  "suspect clutch={clutch} wear={grade}\nok verdict=worn\n"
}

// What a test should find after this `wear` command.
pub fn settled_as(wear: Str) -> Text {
  if wear.words().list() is [_, clutch, grade] {
    blames(clutch, grade)
  } else {
    "ok verdict=sound\n"
  }
}

// Wearing a clutch, and what that does to a shift.
import ./helpers { field, is_clean, three_speed }
import ./scenes { built, given }

test "a worn clutch fills late, and flares the shift that applies it" {
  var session = built(three_speed, "wear band medium; motor 2500; load 400")
  expect is_clean(session.answer("shift forward low"))

  reply = session.answer("shift forward band")
  expect field(reply, "fill clutch=band", "delay_ms") == 200
  expect reply.contains("flare")
}

test "a worn clutch slips under a load that a sound one holds" {
  var session = built(three_speed, "motor 2500; load 300")
  expect is_clean(session.answer("shift forward band"))
  given(edit session, "wear forward heavy")
  expect session.answer("run 2000").contains("slip")
}

test "an inspection shows the latest wear" {
  var session = built(three_speed, "wear low heavy; wear band light")
  expect session.answer("inspect") == "ok wear=light clutch=band\n"
  given(edit session, "wear none")
  expect session.answer("inspect") == "ok wear=none\n"
  expect session.answer("wear secret") == "ok\n"
  expect session.answer("inspect").contains(" clutch=")
}

test "clutches can be named `none` and `secret`, and still be worn" {
  var session = built("""
    gearset single sun s 30 ring input 70 carrier output
    clutch none holds s 300
    clutch secret joins s input 300
    """)
  given(edit session, "wear none heavy")
  expect session.answer("inspect") == "ok wear=heavy clutch=none\n"
  given(edit session, "wear secret light")
  expect session.answer("inspect") == "ok wear=light clutch=secret\n"
  given(edit session, "wear none")
  expect session.answer("inspect") == "ok wear=none\n"
}

test "a secret wear can be any grade of any clutch" {
  var session = built(three_speed), found = Set<Text>()
  for _ in 0..400 {
    given(edit session, "wear secret")
    found.add(session.answer("inspect"))
  }

  expect found.size == 4 * 3 and not found.has("ok wear=none\n")
}

test "a gearbox with no clutches runs, but can't wear" {
  var session = built("gearset single sun case 30 ring input 70 carrier output")
  expect session.answer("shift").contains("ok ratio=10/7 ")
  expect session.answer("wear secret") == "error the gearbox has no clutches\n"
}

const gear_set = "gearset single sun a 30 ring input 70 carrier output"

fn first_reply(line: Str) -> Text {
  var session = Session()
  session.answer(line)
}

test "comments and blank lines get no reply" {
  expect first_reply(each("", " \t", "# a gearbox")) == ""
  expect first_reply("{gear_set}  # the front set") == "ok\n"
}

test "a bad gear set is explained" {
  expect first_reply("gearset single sun a 70 ring input 70 carrier output")
    == "error a ring needs more teeth than its sun\n"
  expect first_reply("gearset single sun a 30 ring a 70 carrier output")
    == "error each part needs a different shaft\n"
  expect first_reply("gearset single sun a {each("0", "251", "3.5", "-1")} ring b 70 carrier c")
    == "error teeth must be a whole number from 1 to 250\n"
  expect first_reply("gearset single sun a=b 30 ring b 70 carrier c")
    == "error a name has 1 to 32 letters, digits, _ or -\n"
  expect first_reply("gearset triple sun a 30 ring b 70 carrier c").starts_with("error usage: ")
}

test "a gearbox has up to six gear sets, each of which may bring three shafts" {
  var session = Session()
  for i in 0..6 {
    expect session.answer("gearset double sun s{i} 30 ring r{i} 70 carrier c{i}") == "ok\n"
  }

  expect session.answer(gear_set) == "error a gearbox can have at most 6 gear sets\n"
}

test "each number is accepted up to README.md's limit, and no further" {
  (start, end, what, low, high) = each(
    ("gearset single sun a ", " ring b 70 carrier c", "teeth", 1, 250),
    ("gearset single sun a 30 ring b ", " carrier c", "teeth", 1, 250),
    ("clutch x holds a ", "", "a rating", 1, 20_000),
    ("clutch x joins a b ", "", "a rating", 1, 20_000),
    ("motor ", "", "a speed", 0, 10_000),
    ("load ", "", "a load", 0, 10_000),
    ("oil ", "", "a temperature", 0, 150),
    ("test ", " 150", "a speed", 0, 10_000),
    ("test 2000 ", "", "a load", 0, 10_000),
    ("pressure x=", "", "a pressure", 0, 2000),
    ("shift x=", "", "a pressure", 0, 2000),
    ("run ", "", "a time", 1, 60_000),
  )
  expect parse("{start}{each(low, high)}{end}") is not none
  expect parse("{start}{each(low - 1, high + 1)}{end}") fails :bad_number(what, low, high)
}

expect parse("test") == parse("test 2000 150")

test "a name has up to 32 bytes" {
  name = "Az09_-".pad_end(32, 'x')
  expect parse("shift {name}") is not none
  expect parse("shift {each("{name}x", "=800")}") fails :bad_name
}

// Reads the reply to `status`, so that tests can see the stand as a caller does.
import ./helpers { lines_of, number }
import ./session { Session }

pub data ClutchStatus {
  name: Text,
  set_kpa: Int,
  kpa: Int,
  temperature_c: Int,
  is_overheated: Bool,
}

pub data Status {
  motor_rpm: Int,
  load_nm: Int,
  oil_c: Int,
  shafts: Map<Text, Int>,  // each one's speed, by its name
  clutches: List<ClutchStatus>,
  output_rpm: Int,  // from the last line
}

pub fn status_of(edit session: Session) -> Status {
  reply = session.answer("status")
  Status {
    motor_rpm: number(reply, "stand", "motor_rpm"),
    load_nm: number(reply, "stand", "load_nm"),
    oil_c: number(reply, "stand", "oil_c"),
    shafts: Map.of(lines_of(reply, "shaft "), line => (name_in(line), number(line, "", "rpm"))),
    clutches: lines_of(reply, "clutch ").map(line => read_clutch(line)),
    output_rpm: number(reply, "ok", "output_rpm"),
  }
}

fn name_in(line: Str) -> Text { line.words().get(1) else panic("the line has no name") }

fn read_clutch(line: Str) -> ClutchStatus {
  clutch = ClutchStatus {
    name: name_in(line),
    set_kpa: number(line, "", "set_kpa"),
    kpa: number(line, "", "kpa"),
    temperature_c: number(line, "", "temperature_c"),
    is_overheated: line.ends_with("overheated=true"),
  }

  expect line
    == "clutch {clutch.name} set_kpa={clutch.set_kpa} kpa={clutch.kpa} "
      + "temperature_c={clutch.temperature_c} overheated={clutch.is_overheated}"
  clutch
}

pub fn Status.rpm(self, shaft: Str) -> Int {
  @shafts.get(shaft) else panic("there is no such shaft")
}

pub fn Status.clutch(self, name: Str) -> ClutchStatus {
  @clutches.first_where(clutch => clutch.name == name) else panic("there is no such clutch")
}

pub fn Status.plates_kpa(self, names: [Str]) -> List<Int> { names.map(name => @clutch(name).kpa) }

// Returns the names of the overheated clutches.
pub fn Status.overheated(self) -> List<Text> {
  @clutches.filter(clutch => clutch.is_overheated).map(clutch => clutch.name)
}

pub fn Status.is_at_rest(self) -> Bool {
  @motor_rpm == 0
    and @output_rpm == 0
    and @clutches.all(clutch => clutch.set_kpa == 0 and clutch.kpa == 0)
}

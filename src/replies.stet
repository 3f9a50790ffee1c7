// The text of each successful reply.
import ./controls { Controls }
import ./diagnosis { Diagnosis }
import ./gearbox { Gearbox }
import ./kinematics { Gearing, input, output }
import ./rehearsal { Step }
import ./rig { Report }
import ./stand { Stand }
import ./wear { Wear }

pub const ok = "ok\n"

// A reply that reports success doesn't begin as `refused` or `error` does.
pub spec fn is_success(reply: [u8]) -> Bool { reply is not (['r', ..] | ['e', 'r', ..]) }

pub fn help(usages: [Text]) -> Text {
  claim is_success(result)

  usages.map(usage => "usage {usage}\n").join("") + ok
}

pub fn ratio(gearing: Gearing) -> Text { "ok {ratio_field(gearing)}\n" }

fn ratio_field(gearing: Gearing) -> Text {
  match gearing {
    :locked => "ratio=locked"
    :neutral => "ratio=neutral"
    :gear(exact) => "ratio={exact}"
  }
}

pub fn chart(box: Gearbox) -> Text {
  claim is_success(result)

  var reply = ""
  for gear in box.chart() {
    names = gear.clutches.map(id => Text(box.clutches[id].name)).join(",")
    reply.add(
      "gear ratio={gear.ratio} about={gear.ratio.to_float().to_fixed(3)} clutches={names}\n"
    )
  }

  reply + ok
}

pub fn status(bench: Stand) -> Text {
  claim is_success(result)

  Controls { motor_rpm, load_nm, oil_c, .. } = bench.controls
  var reply = "stand motor_rpm={motor_rpm} load_nm={load_nm} oil_c={oil_c}\n"
  for shaft, name in bench.box.shafts {
    if shaft != kinematics.case {
      reply.add("shaft {name} rpm={whole(bench.state.train.rpm(shaft))}\n")
    }
  }

  for id, clutch in bench.box.clutches {
    pack = bench.state.packs[id]
    pressure = "set_kpa={bench.controls.pressures[id]} kpa={whole(pack.kpa)}"
    heat = "temperature_c={whole(pack.temperature_c)} overheated={pack.is_overheated}"
    reply.add("clutch {clutch.name} {pressure} {heat}\n")
  }

  reply + summary(bench)
}

pub fn run(bench: Stand, report: Report) -> Text {
  claim is_success(result)

  run_findings(bench, report) + summary(bench)
}

// All but the last line of a run's reply.
pub fn run_findings(bench: Stand, report: Report) -> Text {
  claim is_success(result)
  claim every id, record in report.clutches {
    if record.has_overheated {
      result.contains("overheated clutch={bench.box.clutches[id].name}")
    }
  }

  var reply = ""
  for id, record in report.clutches {
    clutch = "clutch={bench.box.clutches[id].name}"
    if record.fill_ms is some(ms) { reply.add("fill {clutch} delay_ms={ms}\n") }
    if whole(record.heat_j) > 0 {
      reply.add("heat {clutch} joules={whole(record.heat_j)} peak_c={whole(record.peak_c)}\n")
    }

    if bench.state.packs[id].is_overheated {
      reply.add("overheated {clutch}\n")
    } else if record.has_overheated {
      reply.add("overheated {clutch} cooled=true\n")
    }
  }

  findings = report.findings
  if findings.flare is some(flare) {
    reply.add("flare rise_rpm={whole(flare.rise_rpm)} at_ms={flare.at_ms}\n")
  }

  if findings.slip_rpm is some(rpm) { reply.add("slip rpm={whole(rpm)}\n") }
  if findings.engaged_at_ms is some(ms) { reply.add("engaged at_ms={ms}\n") }
  reply
}

pub fn trace_of(bench: Stand) -> Text {
  claim is_success(result)

  var reply = ""
  for sample in bench.samples {
    reply.add("sample at_ms={sample.at_ms} {speed_fields(sample.input_rpm, sample.output_rpm)}")
    for id, clutch in bench.box.clutches {
      pack = sample.packs[id]
      reply.add(" {clutch.name}.kpa={whole(pack.kpa)} {clutch.name}.c={whole(pack.temperature_c)}")
    }

    reply.add("\n")
  }

  reply + ok
}

// A line for each of the first `count` clutches that could be worn, with the grades that fit.
spec fn suspect_lines(box: Gearbox, evidence: Diagnosis, count: Int) -> [u8] {
  id = count - 1
  clutch = box.clutches.get(id) else return []
  grades = Wear.all.filter(grade => evidence.is_possible(:worn(id, grade)))
  earlier = suspect_lines(box, evidence, id)
  if grades.is_empty() { return earlier }
  earlier
    + "suspect clutch={clutch.name} wear="
    + grades.map(grade => Text(grade.name)).join(",")
    + "\n"
}

pub fn suspects(box: Gearbox, evidence: Diagnosis) -> Text {
  claim is_success(result)
  claim result
    == suspect_lines(box, evidence, box.clutches.size) + "ok verdict={evidence.verdict().name}\n"

  var reply = ""
  for id, clutch in box.clutches {
    invariant reply == suspect_lines(box, evidence, id)

    grades = evidence.grades(id).map(grade => Text(grade.name)).join(",")
    if not grades.is_empty() { reply.add("suspect clutch={clutch.name} wear={grades}\n") }
  }

  reply + "ok verdict={evidence.verdict().name}\n"
}

// Gives the command for a step that's about to be taken. It only names pressures that change.
pub fn step(bench: Stand, next: Step) -> Text {
  match next {
    :motor(rpm) => "step motor {rpm}\n"
    :load(nm) => "step load {nm}\n"
    :oil(oil_c) => "step oil {oil_c}\n"
    :run(ms) => "step run {ms}\n"
    :pressure(pressures) => {
      var line = "step pressure"
      for id, kpa in pressures {
        if kpa != bench.controls.pressures[id] { line.add(" {bench.box.clutches[id].name}={kpa}") }
      }

      line + "\n"
    }
  }
}

// How the reply to `test` ends.
pub fn test_result(bench: Stand) -> Text {
  claim is_success(result)
  claim result.ends_with(suspects(bench.box, bench.evidence))

  unused = bench.box.unused_clutches().map(clutch => "unused clutch={clutch.name}\n")
  unused.join("") + suspects(bench.box, bench.evidence)
}

pub fn inspection(bench: Stand) -> Text {
  match bench.condition {
    :sound => "ok wear=none\n"
    :worn(id, grade) => "ok wear={grade.name} clutch={bench.box.clutches[id].name}\n"
  }
}

fn speed_fields(input_rpm: F64, output_rpm: F64) -> Text {
  "input_rpm={whole(input_rpm)} output_rpm={whole(output_rpm)}"
}

fn summary(bench: Stand) -> Text {
  train = bench.state.train
  "ok {ratio_field(bench.gearing())} {speed_fields(train.rpm(input), train.rpm(output))}\n"
}

fn whole(reading: F64) -> Int {
  reading.round().to_int() else panic("a reading isn't finite")
}

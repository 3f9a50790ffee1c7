// The text of each successful reply.
import ./gearbox { Gearbox }
import ./kinematics { Gearing }
import ./stand { Stand }

pub const ok = "ok\n"

pub fn help(usages: [Text]) -> Text { usages.map(usage => "usage {usage}\n").join("") + ok }

pub fn ratio(gearing: Gearing) -> Text { "ok {ratio_field(gearing)}\n" }

fn ratio_field(gearing: Gearing) -> Text {
  match gearing {
    :locked => "ratio=locked"
    :neutral => "ratio=neutral"
    :gear(exact) => "ratio={exact}"
  }
}

pub fn chart(box: Gearbox) -> Text {
  var reply = ""
  for gear in box.chart() {
    names = gear.clutches.map(id => Text(box.clutches[id].name)).join(",")
    reply.add(
      "gear ratio={gear.ratio} about={gear.ratio.to_float().to_fixed(3)} clutches={names}\n"
    )
  }

  reply + ok
}

pub fn status(bench: Stand) -> Text {
  var reply = ""
  for id, clutch in bench.box.clutches {
    reply.add("clutch {clutch.name} set_kpa={bench.controls.pressures[id]}\n")
  }

  reply + ratio(bench.gearing())
}

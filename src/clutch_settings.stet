// Turns the clutches that a command names into a pressure for each of the gearbox's clutches.
import ./command { Operation, Setting }
import ./controls { Kpa }
import ./gearbox { Gearbox, Name, NamingError }
import ./stand { Stand }

// Returns the pressure that each clutch will have if the operation is accepted.
pub fn wanted_pressures(bench: Stand, operation: Operation) -> List<Kpa> {
  claim succeeds == match operation {
    :pressure(settings) | :shift(settings) => names_clutches_once(bench.box, settings)
    else => true
  }

  claim if succeeds { result.size == bench.box.clutches.size }
  claim if succeeds {
    every id, clutch in bench.box.clutches {
      result[id] == match operation {
        :pressure(settings) => named_kpa(settings, clutch.name) else bench.controls.pressures[id]
        :shift(settings) => named_kpa(settings, clutch.name) else 0
        else => bench.controls.pressures[id]
      }
    }
  }

  match operation {
    :pressure(settings) => with_settings(bench.box, bench.controls.pressures, settings)
    :shift(settings) => {
      released = List.filled(bench.box.clutches.size, Kpa(0))
      with_settings(bench.box, released, settings)
    }
    else => bench.controls.pressures
  }
}

spec fn names_clutches_once(box: Gearbox, settings: [Setting]) -> Bool {
  every at, setting in settings {
    (any clutch in box.clutches { clutch.name == setting.clutch })
      and every earlier in settings[..at] { earlier.clutch != setting.clutch }
  }
}

spec fn named_kpa(settings: [Setting], clutch: Name) -> Kpa? {
  settings.first_where(setting => setting.clutch == clutch)?.kpa
}

fn with_settings(box: Gearbox, take pressures: List<Kpa>, settings: [Setting]) -> List<Kpa> {
  require pressures.size == box.clutches.size
  claim succeeds == names_clutches_once(box, settings)

  for at, setting in settings {
    invariant every id, clutch in box.clutches {
      pressures[id] == (named_kpa(settings[..at], clutch.name) else (old pressures)[id])
    }

    id = box.find_clutch(setting.clutch)
    if settings[..at].any(earlier => earlier.clutch == setting.clutch) {
      fail NamingError.repeated_clutch(setting.clutch)
    }

    pressures[id] = setting.kpa
  }

  pressures
}

// Says when each tray will need an alert if the floor stays as it is. So a tray can still be
// reported when a disk fault keeps its lockdown from being saved, or the floor from being read.
import ./floor { Floor }
import ./minutes { Minute }
import ./names { Name }
import ./rooms { Room }
import ./rules
import ./trays { Tray }

// What an alert says of a tray.
pub data Details { tray: Name, lot: Name, setter: Name, lockdown: Int }

// Each tray that has no hatcher has a warning, however far it is from its lockdown.
pub data Warning {
  from: Int,  // The minute from which the tray needs an alert.
  about: Details,
  set_at: Minute,
  is_incubating: Bool,  // Otherwise it's stranded, and has already tried for a hatcher.
}

// What one command changed in the forecast.
pub data News {
  warnings: Map<Name, Warning?>,  // A tray that has a hatcher, or has ended, has none.
  displaced: List<Name>,          // Those that lost their places.
  rooms: List<Room>?,             // This is none if no hatcher can have changed.
}

pub fn of_floor(floor: Floor) -> List<Warning> {
  claim rules.is_right_forecast(result, floor)

  floor.trays.filter_map((name, tray) => warning_for(name, tray))
}

pub fn of_changed_trays(floor: Floor, names: [Name]) -> Map<Name, Warning?> {
  claim every name: Name { result.has(name) == names.has(name) }
  claim rules.are_right_warnings(result, floor)

  Map.of(names, name => {
    (name, if floor.trays.get(name) is some(tray) { warning_for(name, tray) } else { none })
  })
}

fn warning_for(name: Name, tray: Tray) -> Warning? {
  Warning {
    from: try tray.needs_hatcher_from(),
    about: Details {
      tray: name,
      lot: tray.setting.lot,
      setter: tray.machine,
      lockdown: tray.setting.lockdown(),
    },
    set_at: tray.setting.at,
    is_incubating: tray.stage is :incubating,
  }
}

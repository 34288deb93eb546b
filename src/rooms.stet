// Foresees which trays will find no hatcher, for when the engine is too slow to say. It chooses as
// lockdown.stet does, from a summary that's small enough to send with each answer.
import ./floor { Floor }
import ./forecast { Details, Warning }
import ./minutes { Minute, day }

// A clean hatcher that isn't full, and the setting times that it can take.
pub data Room { tray_count: Size, capacity: Size, earliest: Int, latest: Int }

pub fn of(floor: Floor) -> List<Room> {
  floor.machines.filter_map((_, machine) => {
    (tray_count, capacity) = (machine.places.size, machine.capacity)
    if machine.kind is :setter or machine.condition is :dirty(_) or tray_count >= capacity {
      return none
    }

    var room = Room { tray_count, capacity, earliest: Int.min_value(), latest: Int.max_value() }
    for _, set_at in machine.places { room.keep_close_to(set_at) }
    room
  })
}

fn Room.keep_close_to(edit self, set_at: Minute) {
  @earliest = max(@earliest, set_at - day)
  @latest = min(@latest, set_at + day)
}

fn Room.can_take(self, set_at: Minute) -> Bool {
  @tray_count < @capacity and @earliest <= set_at <= @latest
}

// Returns the trays that would be left stranded if all of those began their lockdowns.
pub fn left_out(take rooms: List<Room>, take due: List<Warning>) -> List<Details> {
  claim every about in result {
    any warning in old due { warning.about == about }
  }

  due.sort_by(warning => (warning.about.lockdown, warning.about.tray[..]))
  var stranded = List<Details>()
  for warning in due {
    fullest = rooms.find_max_by(room => (room.can_take(warning.set_at), room.tray_count))
    if fullest is some(at) and rooms[at].can_take(warning.set_at) {
      rooms[at].tray_count += 1
      rooms[at].keep_close_to(warning.set_at)
    } else {
      stranded.push(warning.about)
    }
  }

  stranded
}

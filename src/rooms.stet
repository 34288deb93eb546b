// Chooses the hatcher for each tray. It works from a summary of the hatchers that's small enough to
// send with each answer, so the alerts can foresee the same choice when the engine is slow to make
// it.
import ./floor { Floor }
import ./forecast { Details, Warning }
import ./machines { Machine }
import ./minutes { Minute, day }
import ./rules

// The room in a clean hatcher, and the setting times that it can take.
pub data Room {
  hatcher: Size,  // Its position among the floor's machines.
  tray_count: Size,
  capacity: Size,
  earliest: Int,
  latest: Int,
}

// Leaves out the hatchers that are full.
pub fn of(floor: Floor) -> List<Room> {
  claim rules.are_right_rooms(result, floor)

  var rooms = List<Room>()
  rooms.reserve(floor.machines.size)
  for position in 0..floor.machines.size {
    machine = floor.machines.value_at(position)
    if machine.kind is :setter or machine.condition is :dirty(_) { continue }
    if machine.places.size < machine.capacity { rooms.push(Room.new(position, machine)) }
  }

  rooms
}

fn Room.new(hatcher: Size, machine: Machine) -> Room {
  claim result.hatcher == hatcher and rules.is_room_of(result, machine)

  var room = Room {
    hatcher,
    tray_count: machine.places.size,
    capacity: machine.capacity,
    earliest: Int.min_value(),
    latest: Int.max_value(),
  }

  for _, set_at in machine.places { room.keep_close_to(set_at) }
  room
}

fn Room.keep_close_to(edit self, set_at: Minute) {
  @earliest = max(@earliest, set_at - day)
  @latest = min(@latest, set_at + day)
}

pub fn Room.is_full(self) -> Bool { @tray_count >= @capacity }

fn Room.can_take(self, set_at: Minute) -> Bool { not @is_full() and @earliest <= set_at <= @latest }

// ## The choice

// Trays take their places in this order: longest overdue first, and then by name.
pub fn rank(lockdown: Int, tray: Str) -> (Int, Str) { (lockdown, tray) }

// Takes a place for a tray that was set at that time, and returns its hatcher. That's the fullest
// that will do, since an empty one can take any lot that comes later.
pub fn take_place(edit rooms: List<Room>, set_at: Minute) -> Size? {
  claim rooms.size == (old rooms).size
  claim (result is none) == not (old rooms).any(room => room.can_take(set_at))
  claim if result is none { rooms == old rooms }

  fullest = try rooms.find_max_by(room => if room.can_take(set_at) { room.tray_count } else { -1 })
  edit room = rooms[fullest]
  if not room.can_take(set_at) { return none }
  room.tray_count += 1
  room.keep_close_to(set_at)
  room.hatcher
}

// Returns the trays that would be left stranded if all of those began their lockdowns.
pub fn left_out(take rooms: List<Room>, take due: List<Warning>) -> List<Details> {
  claim every about in result {
    any warning in old due { warning.about == about }
  }

  due.sort_by(warning => rank(warning.about.lockdown, warning.about.tray))
  var stranded = List<Details>()
  for warning in due {
    if take_place(edit rooms, warning.set_at) is none { stranded.push(warning.about) }
  }

  stranded
}

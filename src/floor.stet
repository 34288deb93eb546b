// The hatchery's floor: its machines, and where every tray is.
import bytes { Bytes }
import ./machines { Capacity, Kind, Machine }
import ./names { Name }
import ./refusal { Refusal }

const max_machines = 500

pub type Floor { pub readonly machines: Map<Name, Machine> = Map() }

pub Floor is Bytes

pub fn Floor.new() -> Floor { Floor {} }

// ## Machines

pub fn Floor.add_machine(edit self, name: Name, kind: Kind, capacity: Capacity) {
  if @machines.has(name) { fail Refusal.name_taken }
  if @machines.size >= max_machines { fail Refusal.over_quota }
  @machines[name] = Machine { kind, capacity }
}

// The hatchery's floor: its machines, and where every tray is.
import bytes { Bytes }
import ./machines { Capacity, Kind, Machine }
import ./names { Name }
import ./minutes { Minute }
import ./refusal { Refusal }
import ./trays { Setting, Tray }

const max_machines = 500
const max_trays = 50_000  // In machines at one time.

pub type Floor {
  pub readonly machines: Map<Name, Machine> = Map(),
  pub readonly trays: Map<Name, Tray> = Map(),
}
  // Each tray has a place in its machine, and no machine keeps a place for any other.
  claim every name, tray in @trays {
    @machines.get(tray.machine) is some(machine) and machine.places.get(name) == tray.setting.at
  }
  claim every machine_name, machine in @machines {
    every name, _ in machine.places {
      @trays.get(name) is some(tray) and tray.machine == machine_name
    }
  }

pub Floor is Bytes

pub fn Floor.new() -> Floor { Floor {} }

// ## Machines

pub fn Floor.add_machine(edit self, name: Name, kind: Kind, capacity: Capacity) {
  if @machines.has(name) { fail Refusal.name_taken }
  if @machines.size >= max_machines { fail Refusal.over_quota }
  @machines[name] = Machine.new(kind, capacity)
}

// ## Trays

pub fn Floor.set_tray(edit self, name: Name, setting: Setting, setter: Name, now: Minute) {
  if @trays.has(name) { fail Refusal.name_taken }
  if @trays.size >= max_trays { fail Refusal.over_quota }
  if setting.at > now { fail Refusal.set_in_future }
  if setting.hatch() <= now { fail Refusal.set_too_long_ago }
  edit machine = @machines.get(setter) else fail Refusal.no_such_machine
  if machine.kind is not :setter { fail Refusal.not_a_setter }

  machine.admit(name, setting.at)
  @trays[name] = Tray { setting, machine: setter }
}

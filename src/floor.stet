// The hatchery's floor: its machines, and where every tray is.
import bytes { Bytes }
import ./machines { Capacity, Kind, Machine }
import ./names { Name }
import ./minutes { Minute }
import ./refusal { Refusal }
import ./rules
import ./species { Species }
import ./trays { Eggs, Outcome, Record, Setting, Stage, Tray }

const max_machines = 500
const max_trays = 50_000  // In machines at one time.

pub type Floor {
  pub readonly machines: Map<Name, Machine> = Map(),
  pub readonly trays: Map<Name, Tray> = Map(),
  // These are kept apart, so that scheduling doesn't slow down as the years go by.
  pub readonly records: Map<Name, Record> = Map(),
}
  // No tray is ever lost, or both in a machine and finished. Nor is its end rewritten. Its
  // setting only changes in species and time, and not as it's moved or ended or loses eggs.
  claim every name, _ in @trays { not @records.has(name) }
  claim every method {
    every name, tray in old @trays {
      @trays.get(name)?.setting == tray.setting
        or @records.get(name)?.setting == tray.setting
        or (@trays.get(name) is some(corrected) and rules.is_same_tray(tray, corrected))
    }
  }
  claim every method {
    every name, record in old @records { @records.get(name) == record }
  }
  // Each tray has a place in its machine, and in any hatcher that it's ordered to, which is clean.
  // There are no others.
  claim every name, tray in @trays {
    @machines.get(tray.machine) is some(machine)
      and machine.places.get(name) == tray.setting.at
      and (machine.kind is :hatcher) == (tray.stage is :hatching)
  }
  claim every name, tray in @trays {
    if tray.stage is :ordered(to) {
      @machines.get(to) is some(machine)
        and machine.kind is :hatcher
        and machine.condition is :clean
        and machine.places.get(name) == tray.setting.at
    }
  }
  claim every machine_name, machine in @machines {
    every name, _ in machine.places {
      @trays.get(name) is some(tray)
        and (tray.machine == machine_name or tray.stage == :ordered(machine_name))
    }
  }

pub Floor is Bytes

pub fn Floor.new() -> Floor { Floor {} }

// ## Machines

pub fn Floor.add_machine(edit self, name: Name, kind: Kind, capacity: Capacity) {
  if @machines.has(name) { fail Refusal.name_taken }
  if @machines.size >= max_machines { fail Refusal.over_quota }
  @machines[name] = Machine.new(kind, capacity)
}

pub fn Floor.remove_machine(edit self, name: Name) {
  claim rules.adds_no_needless_stranding(old self, self)

  machine = @machines.get(name) else fail Refusal.no_such_machine
  if not machine.places.is_empty() { fail Refusal.machine_in_use }
  if machine.condition is :dirty(_) { fail Refusal.needs_cleaning }
  @machines.swap_remove(name)
}

pub fn Floor.record_turn(edit self, setter: Name, now: Minute) {
  claim rules.adds_no_needless_stranding(old self, self)

  edit machine = @machines.get(setter) else fail Refusal.no_such_machine
  machine.record_turn(now)
}

pub fn Floor.record_cleaning(edit self, hatcher: Name) {
  claim succeeds == rules.awaits_cleaning(old self, hatcher)

  edit machine = @machines.get(hatcher) else fail Refusal.no_such_machine
  machine.record_cleaning()
}

// A tray has just left that machine. If it leaves a hatcher dirty, the trays that were ordered
// there are stranded, and their names are returned.
fn Floor.record_exit(edit self, from: Name, has_hatched: Bool, now: Minute) -> List<Name> {
  require @machines.has(from)
  claim never panics
  claim identical(@records, old @records)
  claim rules.strands_just(old self, self, result, none)
  claim rules.dirties_just(old self, self, from, has_hatched)
  claim if (old @machines)[from].kind is :setter { identical(self, old self) and result.is_empty() }

  machine = @machines[from]
  if machine.kind is :setter or (machine.condition is :clean and not has_hatched) { return [] }
  displaced = @cancel_orders_to(from)
  @machines[from].make_dirty(now)
  displaced
}

fn Floor.cancel_orders_to(edit self, hatcher: Name) -> List<Name> {
  require @machines.has(hatcher)
  claim never panics
  claim rules.moves_nothing(old self, self)
  claim rules.strands_just(old self, self, result, none)
  claim every _, tray in @trays { tray.stage != :ordered(hatcher) }

  ordered: List<Name> = @machines[hatcher].places.filter_map((name, _) => {
    if @trays[name].stage is :ordered(_) { name } else { none }
  })

  prove every name, tray in @trays {
    if tray.stage == :ordered(hatcher) { ordered.has(name) }
  }

  @cancel_orders(ordered)
  ordered
}

fn Floor.cancel_orders(edit self, names: [Name]) {
  proved require names.all(name => @trays.get(name) is some(tray) and tray.stage is :ordered(_))
  claim never panics
  claim rules.moves_nothing(old self, self)
  claim rules.strands_just(old self, self, names, none)
  claim every machine_name, machine in @machines {
    every name, at in machine.places {
      (old @machines).get(machine_name)?.places.get(name) == at
        and not (machine.kind is :hatcher and names.has(name))
    }
  }

  for index, name in names {
    invariant rules.moves_nothing(old self, self)
    invariant rules.strands_just(old self, self, names[..index], none)

    @leave_unordered(name, :stranded)
  }
}

// Cancels the order of a tray that's in a setter, if it has one, and leaves the tray at that stage.
pub fn Floor.leave_unordered(edit self, name: Name, stage: Stage) {
  require @trays.has(name) and @trays[name].stage is not :hatching
  require stage is :incubating | :stranded
  claim never panics
  claim rules.moves_nothing(old self, self)
  claim @trays.get(name) == Tray { ..(old @trays)[name], stage }
  claim every other: Name {
    other == name or @trays.get(other) == (old @trays).get(other)
  }

  edit tray = @trays[name]
  give_up_order(edit @machines, name, tray)
  tray.stage = stage
}

// Frees the place that a hatcher is keeping for the tray, if one is. The floor's claims don't hold
// again until the caller has changed the tray, so this can't be a method.
fn give_up_order(edit machines: Map<Name, Machine>, name: Name, tray: Tray) {
  proved require if tray.stage is :ordered(hatcher) { machines.has(hatcher) }

  if tray.stage is :ordered(hatcher) { machines[hatcher].release(name) }
}

// ## Trays

fn Floor.tray(self, name: Name) -> Tray {
  if @records.has(name) { fail Refusal.tray_finished }
  @trays.get(name) else fail Refusal.no_such_tray
}

pub fn Floor.set_tray(edit self, name: Name, setting: Setting, setter: Name, now: Minute) {
  claim rules.adds_no_needless_stranding(old self, self)

  if @trays.has(name) or @records.has(name) { fail Refusal.name_taken }
  if @trays.size >= max_trays { fail Refusal.over_quota }
  if setting.at > now { fail Refusal.set_in_future }
  if setting.hatch() <= now { fail Refusal.set_too_long_ago }
  edit machine = @machines.get(setter) else fail Refusal.no_such_machine
  if machine.kind is not :setter { fail Refusal.not_a_setter }

  machine.admit(name, setting.at)
  @trays[name] = Tray { setting, machine: setter, eggs: setting.eggs }
}

// A tray that has no eggs left is discarded.
pub fn Floor.record_candling(edit self, name: Name, day: Int, discarded: Eggs, now: Minute) {
  claim rules.adds_no_needless_stranding(old self, self)
  claim every other: Name { not rules.is_displaced(old self, self, other) }

  tray = @tray(name)
  candled_day = tray.candlings_due(now).first_where(due => due == day) else fail Refusal.nothing_due
  if discarded > tray.eggs { fail Refusal.more_than_eggs }
  if discarded == tray.eggs {
    _ = @finish_tray(name, :discarded, now)  // It's in a setter, so it displaces no others.
    prove every hatcher, machine in @machines {
      if machine.kind is :hatcher { identical((old @machines)[hatcher], machine) }
    }
  } else {
    @trays[name] = Tray { ..tray, eggs: tray.eggs - discarded, candled_day }
  }
}

// Each tray whose lockdown has come is stranded, until it's ordered to a hatcher. Returns them.
pub fn Floor.begin_lockdowns(edit self, now: Minute) -> List<Name> {
  claim rules.lists_new_stages(old self, self, result)
  claim rules.moves_nothing(old self, self)
  claim every name, tray in old @trays {
    is_due = tray.stage is :incubating and now >= rules.lockdown_of(tray)
    @trays.get(name)?.stage == if is_due { :stranded } else { tray.stage }
  }

  var begun = List<Name>()
  for name, edit tray in @trays {
    if tray.stage is :incubating and tray.is_locked_down(now) {
      tray.stage = :stranded
      begun.push(name)
    }
  }

  begun
}

pub fn Floor.order_tray(edit self, name: Name, hatcher: Name) {
  require @machines.get(hatcher)?.kind == :hatcher
  require @trays.get(name)?.stage == :stranded
  claim never panics
  claim rules.moves_nothing(old self, self)
  claim every set_at: Minute {
    if rules.has_no_room(old self, set_at) { rules.has_no_room(self, set_at) }
  }

  claim if rules.has_room(old self, hatcher, (old @trays)[name].setting.at) { succeeds }
  claim if succeeds { @trays.get(name)?.stage == :ordered(hatcher) }
  claim every other: Name {
    other == name or @trays.get(other) == (old @trays).get(other)
  }

  edit tray = @trays[name]
  @machines[hatcher].admit(name, tray.setting.at)
  tray.stage = :ordered(hatcher)
}

// ## Corrections

// Returns the trays that lost their places, because a hatcher would have mixed lots.
pub fn Floor.correct_tray(
  edit self,
  name: Name,
  species: Species,
  set_at: Minute,
  now: Minute,
) -> List<Name> {
  claim never panics
  claim succeeds == rules.may_correct(old self, name, set_at, now)
  claim if fails { identical(self, old self) }
  claim if succeeds { rules.corrects_just(old self, self, name, species, set_at) }
  claim if succeeds {
    rules.stages_follow_correction(old self, self, name, set_at, now)
  }

  claim if succeeds {
    (every other in result { @trays.has(other) }) and every other: Name {
      if rules.is_displaced(old self, self, other) { result.has(other) }
    }
  }

  tray = @tray(name)
  if set_at > now { fail Refusal.set_in_future }
  setting = Setting { ..tray.setting, species, at: set_at }
  if setting == tray.setting { return [] }

  displaced: List<Name> = if tray.stage is not :hatching and now < setting.lockdown() {
    @leave_unordered(name, :incubating)
    []
  } else {
    @make_way(name, set_at)
  }

  @replace_setting(name, species, set_at)
  displaced
}

// Cancels the orders that would mix lots if the tray was set at that time, and returns their trays.
fn Floor.make_way(edit self, name: Name, set_at: Minute) -> List<Name> {
  proved require @trays.has(name)
  claim never panics
  claim fails == rules.would_mix_lots(old self, name, set_at)
  claim if fails { identical(self, old self) }
  claim rules.moves_nothing(old self, self)
  claim if succeeds { rules.strands_just(old self, self, result, none) }
  claim if succeeds {
    every other: Name {
      result.has(other) == rules.gives_way(old self, name, set_at, other)
    }
  }

  claim if succeeds { rules.fits_its_places(self, name, set_at) }

  tray = @trays[name]
  if tray.stage is :ordered(hatcher) and not @machines[hatcher].clashes(name, set_at).is_empty() {
    @leave_unordered(name, :stranded)
    return [name]
  }

  // A tray that's only ordered to this one's hatcher can give way, but none is moved out of it.
  clashing = @machines[tray.machine].clashes(name, set_at)
  prove every other in clashing {
    @trays.get(other) is some(far)
      and (far.stage is :hatching) == (far.machine == tray.machine)
      and (far.stage is :hatching or far.stage == :ordered(tray.machine))
      and (far.setting.at - set_at).abs() > 24 * 60
  }

  if clashing.any(other => @trays[other].stage is :hatching) { fail Refusal.lots_too_far_apart }
  prove every machine_name, machine in @machines {
    if machine.kind is :hatcher and machine.places.has(name) {
      every other, at in machine.places {
        other == name
          or (at - set_at).abs() <= 24 * 60
          or (machine_name == tray.machine and clashing.has(other))
      }
    }
  }

  @cancel_orders(clashing)
  clashing
}

fn Floor.replace_setting(edit self, name: Name, species: Species, set_at: Minute) {
  proved require @trays.has(name) and rules.fits_its_places(self, name, set_at)
  claim never panics
  claim rules.corrects_just(old self, self, name, species, set_at)
  claim every other: Name { @trays.get(other)?.stage == (old @trays).get(other)?.stage }

  edit tray = @trays[name]
  @machines[tray.machine].correct_time(name, set_at)
  if tray.stage is :ordered(hatcher) { @machines[hatcher].correct_time(name, set_at) }
  tray.setting = Setting { ..tray.setting, species, at: set_at }
}

// ## Trays that leave a machine
// Each of these returns the trays that lost their places, if it made a hatcher dirty.

// A tray goes to a setter only before its lockdown, and from one to a hatcher only from then on.
pub fn Floor.move_tray(edit self, name: Name, to: Name, now: Minute) -> List<Name> {
  claim rules.none_goes_back_late(old self, self, now)
  claim rules.none_enters_early(old self, self, now)
  claim rules.remembers_hatchers(old self, self)
  claim rules.none_locks_down_early(old self, self, now)
  claim rules.lockdowns_stand(old self, self, now)
  claim rules.honors_order(old self, name, to, now, succeeds)
  claim rules.goes_back_if_it_may(old self, self, name, to, now, succeeds)

  claim never panics
  claim if fails { identical(self, old self) }
  claim identical(@records, old @records)
  claim if succeeds { rules.strands_just(old self, self, result, name) }
  claim if succeeds {
    (old @trays).get(name) is some(was)
      and @trays.get(name) is some(tray)
      and tray == Tray { ..was, machine: to, stage: tray.stage, has_gone_back: tray.has_gone_back }
      and (if to == was.machine {
        tray == was
      } else {
        tray.stage is :hatching | :incubating and not rules.is_dirty(old self, to)
      })
      and rules.dirties_just(
        old self,
        self,
        was.machine,
        to != was.machine and now >= rules.hatch_of(was),
      )
  }

  tray = @tray(name)
  if tray.machine == to { return [] }
  edit machine = @machines.get(to) else fail Refusal.no_such_machine
  is_hatcher = machine.kind is :hatcher
  if is_hatcher and not tray.is_locked_down(now) { fail Refusal.before_lockdown }
  if not is_hatcher and not tray.may_enter_setter(now) { fail Refusal.locked_down }

  machine.admit(name, tray.setting.at)
  prove @machines.has(tray.machine)
  prove if tray.stage is :ordered(hatcher) { @machines.has(hatcher) }
  @machines[tray.machine].release(name)
  if not tray.is_ordered_to(to) { give_up_order(edit @machines, name, tray) }
  @trays[name] = Tray {
    ..tray,
    machine: to,
    stage: if is_hatcher { :hatching } else { :incubating },
    has_gone_back: tray.has_gone_back or (tray.stage is :hatching and not is_hatcher),
  }

  @record_exit(tray.machine, now >= tray.setting.hatch(), now)
}

// Chicks hatch on time even if their tray never got to a hatcher.
pub fn Floor.hatch_tray(edit self, name: Name, chicks: Eggs, now: Minute) -> List<Name> {
  tray = @tray(name)
  if tray.stage is not :hatching and now < tray.setting.hatch() { fail Refusal.not_in_hatcher }
  if chicks > tray.eggs { fail Refusal.more_than_eggs }
  @finish_tray(name, :hatched(chicks), now)
}

pub fn Floor.discard_tray(edit self, name: Name, now: Minute) -> List<Name> {
  @finish_tray(name, :discarded, now)
}

fn Floor.finish_tray(edit self, name: Name, outcome: Outcome, now: Minute) -> List<Name> {
  claim never panics
  claim if (old @trays).get(name) is some(was) {
    succeeds
      and not @trays.has(name)
      and @records.get(name) == Record { setting: was.setting, outcome, at: now }
      and rules.strands_just(old self, self, result, name)
      and rules.dirties_just(
        old self,
        self,
        was.machine,
        outcome is :hatched(_) or now >= rules.hatch_of(was),
      )
  } else {
    fails and identical(self, old self)
  }

  claim if succeeds and not rules.is_in_hatcher(old self, name) { result.is_empty() }
  claim every other: Name {
    other == name or @records.get(other) == (old @records).get(other)
  }

  tray = @tray(name)
  @machines[tray.machine].release(name)
  give_up_order(edit @machines, name, tray)
  @trays.swap_remove(name)
  @records[name] = Record { setting: tray.setting, outcome, at: now }
  @record_exit(tray.machine, outcome is :hatched(_) or now >= tray.setting.hatch(), now)
}

// ## What follows from the floor's claims

pub proof fn no_hatcher_mixes_lots(floor: Floor, first: Name, second: Name) {
  require floor.trays.has(first) and floor.trays.has(second)
  require floor.trays[first].machine == floor.trays[second].machine
  require floor.machines.get(floor.trays[first].machine)?.kind == :hatcher
  claim floor.trays[first].setting.at - floor.trays[second].setting.at <= 24 * 60
}

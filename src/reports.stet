// The text of each reply.
import ./floor { Floor }
import ./forecast { Details }
import ./hatchery { Answer }
import ./minutes
import ./names { Name }
import ./refusal { Refusal }
import ./trays { Record, Setting, Tray }

pub type Report = machines | machine(Name) | tray(Name)

pub fn write(floor: Floor, report: Report) -> Text {
  match report {
    :machines => listing(floor.machines.map((name, machine) => {
      flag = if machine.condition is :dirty(_) { " dirty" } else { "" }
      "{name} {machine.kind.name} {machine.places.size}/{machine.capacity}{flag}"
    }))
    :machine(name) => {
      machine = floor.machines.get(name) else return refusal(:no_such_machine)
      listing(machine.places.map((tray, _) => "{tray} {describe_stage(floor.trays[tray])}"))
    }
    :tray(name) => {
      if floor.records.get(name) is some(record) {
        return "OK {name} {describe_setting(record.setting)} {describe_end(record)}"
      }

      tray = floor.trays.get(name) else return refusal(:no_such_tray)
      "OK {name} {describe_setting(tray.setting)} {describe_tray(tray)}"
    }
  }
}

pub const no_task = "OK none"

pub fn answer(answer: Answer) -> Text {
  :assigned(task, until) = answer else return "OK"
  instruction = match task {
    :move(tray, from, to) => "move tray={tray} from={from} to={to}"
    :turn(setter, names) => "turn setter={setter} trays={names.sorted().join(",")}"
    :hatch(tray, machine) => "hatch tray={tray} machine={machine}"
    :clean(hatcher) => "clean hatcher={hatcher}"
    :candle(tray, setter, day) => "candle tray={tray} setter={setter} day={day}"
  }

  "OK {instruction} until={minutes.format(until)}"
}

pub fn alert(about: Details) -> Text {
  "ALERT no_hatcher tray={about.tray} lot={about.lot} setter={about.setter}"
    + " lockdown={minutes.format(about.lockdown)}"
}

pub fn refusal(reason: Refusal) -> Text { "ERR {reason.name}" }

fn listing(rows: [Text]) -> Text {
  var reply = "OK {rows.size}"
  for row in rows { reply.add("\n{row}") }
  reply
}

fn describe_setting(setting: Setting) -> Text {
  "lot={setting.lot} species={setting.species.name} set={minutes.format(setting.at)}"
}

fn describe_stage(tray: Tray) -> Text {
  if tray.stage is :ordered(hatcher) { "ordered {tray.machine} {hatcher}" } else { tray.stage.name }
}

fn describe_tray(tray: Tray) -> Text {
  var text = "stage={tray.stage.name} machine={tray.machine}"
  if tray.stage is :ordered(hatcher) { text.add(" to={hatcher}") }
  text.add(" eggs={tray.eggs}")
  candlings = tray.candlings().map(day => minutes.format(tray.setting.start_of_day(day)))
  if not candlings.is_empty() { text.add(" candle={candlings.join(",")}") }
  text.add(" lockdown={minutes.format(tray.setting.lockdown())}")
  text.add(" hatch={minutes.format(tray.setting.hatch())}")
  text
}

fn describe_end(record: Record) -> Text {
  outcome = match record.outcome {
    :hatched(chicks) => "stage=hatched chicks={chicks}"
    :discarded => "stage=discarded"
  }

  "{outcome} ended={minutes.format(record.at)}"
}

// The replies to requests that only look.
import ./floor { Floor }

pub type Report = machines

pub fn write(floor: Floor, report: Report) -> Text {
  match report {
    :machines => listing(
      floor.machines.map((name, machine) => "{name} {machine.kind.name} {machine.capacity}")
    )
  }
}

fn listing(rows: [Text]) -> Text {
  var reply = "OK {rows.size}"
  for row in rows { reply.add("\n{row}") }
  reply
}

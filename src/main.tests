// These tests run the real main on a simulated network, disk and clock.
import server/scenarios {
  close, day, kill, move_clock, power_loss, send_sigterm, set_disk_fault, start, wait, write_bytes,
}

with scenarios

const token = "0123456789abcdef0123456789abcdef"

// Starts the server, with the connection "ann" signed in.
fn with_server(scene: fn()) {
  scenarios.run(main, settings: ["--listen", "127.0.0.1:8090", "STAFF=crew:{token}"], () => {
    sign_in("ann")
    scene()
  })
}

fn sign_in(connection: Str) { expect send(connection, "HELLO {token}") == "OK crew" }

fn start_again() {
  start([])
  close("ann")
  sign_in("ann")
}

// Sends a request on the named connection, which stays open. Returns the reply, which is empty if
// there wasn't one.
fn send(connection: Str, request: Str) -> Text {
  write_bytes(connection, "{request}\n", 10s).bytes().utf8_lossy().trim_end()
}

fn accept(requests: [Str]) {
  for request in requests { expect (request, send("ann", request)) == (request, "OK") }
}

test "machines survive a power failure and a shutdown" {
  with_server(() => {
    expect send("ann", "SETTER s1 8") == "OK"
    expect send("ann", "HATCHER s1 4") == "ERR name_taken"
    power_loss()
    start_again()
    expect send("ann", "HATCHER h1 4") == "OK"
    send_sigterm()
    start_again()
    expect send("ann", "MACHINES") == "OK 2\ns1 setter 0/8\nh1 hatcher 0/4"
  })
}

test "bad arguments are refused, and a line that isn't a request closes the connection" {
  with_server(() => {
    expect send("ann", "SETTER s1 0") == "ERR bad_arguments"
    reply = write_bytes("ann", "EHLO\nSETTER s1 8\n", 1s)
    expect reply.bytes() == "ERR unknown_command\n" and reply.is_closed()
    expect send("bo", "x".repeat(600)) == "ERR line_too_long"
    sign_in("cy")
    expect send("cy", "MACHINES") == "OK 0"
  })
}

test "a change that can't be saved isn't made" {
  with_server(() => {
    set_disk_fault(:full)
    expect send("ann", "SETTER s1 8") == "ERR try_later"
    expect send("ann", "MACHINES") == "OK 0"
  })
}

test "nothing is run for a client that hasn't signed in" {
  with_server(() => {
    for (first, refusal) in [("MACHINES", "sign_in_first"), ("HELLO guess", "bad_token")] {
      reply = write_bytes(refusal, "{first}\nSETTER s1 8\n", 1s)
      expect reply.bytes() == "ERR {refusal}\n" and reply.is_closed()
    }

    expect send("ann", "MACHINES") == "OK 0"
  })
}

test "a lockdown is acted on with nobody asking, even one that fell due while the server was down" {
  with_server(() => {
    accept(["SETTER s1 8", "HATCHER h1 8", "SET t1 a quail 9 now s1", "SET t2 a hen 9 now s1"])
    move_clock(day * 14)
    wait(2s)
    expect send("ann", "MACHINE s1") == "OK 2\nt1 ordered s1 h1\nt2 incubating"

    kill()
    move_clock(day * 4)
    start_again()
    expect send("ann", "MACHINE s1") == "OK 2\nt1 ordered s1 h1\nt2 ordered s1 h1"
  })
}

// Handles one handheld's connection: it reads each line, and sends the reply.
import error
import net
import server/auth_throttle
import server/config
import server/listener
import ./alerts
import ./dispatch
import ./engine
import ./minutes
import ./protocol { Request }
import ./refusal { Refusal }
import ./reports
import ./watcher

const max_line_size = 512

pub const options: listener.Options = listener.Options {
  idle_timeout: 1h,
  request_read_timeout: 30s,
}

pub fn handle_connection(edit connection: listener.Connection, staff: config.Tokens) {
  // The schedule is neither read nor changed for a client until its token has been accepted.
  claim before respond(_, _) {
    auth_throttle.verify_token_text(tokens: staff) returned :valid(_)
  }

  claim before watcher.serve(_, _) {
    auth_throttle.verify_token_text(tokens: staff) returned :valid(_)
  }

  claim never uses engine.Engine except [respond]
  claim never uses alerts.Alerts except [watcher.serve, respond]

  if not sign_in(edit connection, staff) { return }

  var is_watching = false
  loop {
    line = if is_watching {
      watcher.serve(edit connection, max_line_size)
    } else {
      read_line(edit connection)
    }

    is_watching = false
    reply = {
      request = protocol.parse(line, minutes.now())
      is_watching = request is :watch
      respond(edit connection, request)
    } catch e {
      match e {
        // The client may be speaking another protocol, so its later lines mustn't be run.
        Refusal(:unknown_command) => return connection.send("ERR unknown_command\n")
        Refusal(reason) => reports.refusal(reason)
        listener.EndReason(reason) => fail reason
        error.Error(failure) => {
          Log.line("can't serve a request: {failure}")
          if failure.had_no_effect() { "ERR try_later" } else { "ERR maybe_saved" }
        }
      }
    }

    connection.send("{reply}\n")
    connection.flush()  // Otherwise a task could run out while the next request waits for the disk.
  }
}

fn read_line(edit connection: listener.Connection) -> List<u8> {
  connection.mark_idle()  // A shutdown doesn't wait for a connection that's between requests.
  connection.read_line(max_line_size)
}

// A connection gets one try, with its first line.
fn sign_in(edit connection: listener.Connection, staff: config.Tokens) -> Bool {
  line = read_line(edit connection).utf8_lossy()
  ["HELLO", token] = line.words().list() else {
    connection.send("ERR sign_in_first\n")
    return false
  }

  outcome = auth_throttle.verify_token_text(connection.socket, token, staff)
  connection.send(match outcome {
    :valid(worker) => "OK {worker}\n"
    :invalid => "ERR bad_token\n"
    :try_later => "ERR try_later\n"
  })

  outcome is :valid(_)
}

fn respond(edit connection: listener.Connection, request: Request) -> Text {
  match request {
    :command(command) => reports.answer(engine.execute(command, minutes.now()))
    :next_task(kinds, patience) => {
      answer = dispatch.next_task(edit connection, kinds, patience) else return reports.no_task
      reports.answer(answer)
    }
    :report(report) => engine.report(report)
    :watch => "OK"
  }
}

pub fn send_goodbye(socket: net.Conn, reason: listener.EndReason) {
  match reason {
    :full => _ = Net.write(socket, "ERR try_later\n")
    :too_long => _ = Net.write(socket, "ERR line_too_long\n")
    :draining | :idle | :stopped(_) | :closed | :aborted => {}
  }
}

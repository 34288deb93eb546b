// Serves a connection that has sent WATCH.
import server/listener
import ./alerts { Alerts, alert_raised }
import ./reports

// Sends the alerts that stand, and then each new one, until the client sends a line. Returns that.
pub fn serve(edit connection: listener.Connection, max_line_size: Int) -> List<u8> {
  usual_timeout = replace(edit connection.idle_timeout, forever)
  var last_sent = 0
  loop {
    for alert in Alerts.batch_after(last_sent) {
      connection.send("{reports.alert(alert.about)}\n")
      last_sent = alert.number
    }

    if Alerts.last_number() > last_sent { continue }
    connection.mark_idle()
    line = connection.read_line_or(
      max_line_size,
      alert_raised,
      () => Alerts.last_number() > last_sent,
    ) else continue
    connection.idle_timeout = usual_timeout
    return line
  }
}

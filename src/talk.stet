// Handles one connection, which is one analyst's session. Sessions share nothing.
import net
import server/listener
import ./setup { Refusal, Setup, refuse, whole_number }

const max_line_size = 1 << 20

pub const options: listener.Options = listener.Options {
  shutdown_timeout: 4s,
  files_per_connection: 0,
}

pub fn handle_connection(edit connection: listener.Connection) fails listener.EndReason {
  // A bad line closes the connection, since results that skipped it couldn't be trusted.
  run_session(edit connection) catch Refusal(refusal) {
    connection.send("error {refusal.reason}\n")
  }
}

fn run_session(edit connection: listener.Connection) {
  _ = read_setup(edit connection)
  connection.send("ready\n")
}

fn read_setup(edit connection: listener.Connection) -> Setup {
  var declared = Setup()
  loop {
    line = read_command(edit connection)
    match line.words().list() {
      ["set", name, value] => declared.set(name, value)
      ["station", name, site, rate] => declared.add_station(name, site, whole_number(rate))
      ["start"] => break
      else => refuse("expected set NAME VALUE, station NAME SITE RATE or start")
    }
  }

  declared.check()
  declared
}

// Returns the next line that isn't blank.
fn read_command(edit connection: listener.Connection) -> Text {
  loop {
    connection.mark_idle()  // A shutdown doesn't wait for a connection that is between lines.
    line = connection.read_line(max_line_size).into_text() else refuse("expected text")
    if not line.is_blank() { return line }
  }
}

// The listener calls this whenever a connection ends, unless handle_connection returned normally.
pub fn send_goodbye(socket: net.Conn, reason: listener.EndReason) {
  message: Str = match reason {
    :full => "the server is full"
    :draining => "the server is shutting down"
    :idle => "silent for too long"
    :too_long => "the line is too long"
    :closed => "the input stopped without end"
    :stopped(_) | :aborted => return
  }

  _ = Net.write(socket, "error {message}\n")
}

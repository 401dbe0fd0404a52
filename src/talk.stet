// Handles one connection, which is one analyst's session. Sessions share nothing.
import net
import tasks
import server/listener
import ./sample { Time }
import ./setup { Refusal, Setup, refuse, whole_number }
import ./watch { Watch }

const max_line_size = 1 << 20

// That's over six minutes of the largest network at 100 samples a second, and 16 bytes for each.
const max_held_samples = 10_000_000

// How much more a client can send while it isn't reading its reports.
const max_unread_input = 64 << 20

const silence = "silent for too long"

pub const options: listener.Options = listener.Options {
  shutdown_timeout: 4s,

  // A client may go on sending until it has read the last report. A line that comes after the close
  // would reset the connection, and lose the reports that are still on their way.
  close_wait: 60s,
  files_per_connection: 0,
  memory_per_connection: 512 << 20,
  limits: tasks.Limits { cpu: :per_slice(10s), memory: 1 << 30 },
}

pub fn handle_connection(edit connection: listener.Connection) fails listener.EndReason {
  // A bad line closes the connection, since results that skipped it couldn't be trusted.
  run_session(edit connection) catch Refusal(refusal) {
    send(edit connection, "error {refusal.reason}\n")
  }
}

fn run_session(edit connection: listener.Connection) {
  var session = Watch(read_setup(edit connection))
  send(edit connection, "ready\n")

  // A quake may be just what cuts the input off, so what's known is reported however it stops.
  read_samples(edit connection, edit session) catch stop {
    // A shutdown cancels this task, and then it can only send as a cleanup.
    if stop is not listener.EndReason(:aborted) {
      as_cleanup(() => finish(edit connection, edit session))
    }

    fail stop
  }

  finish(edit connection, edit session)
  send(edit connection, "end {session.event_count} {session.lone_count}\n")
}

// Returns at the line `end`.
fn read_samples(edit connection: listener.Connection, edit session: Watch) {
  loop {
    line = read_command(edit connection)
    words = line.words().list()
    match words {
      ["data", name, start, ..] => {
        time = Time.of(whole_number(start)) else refuse("the time is out of range")
        ignored = session.receive(name, time, words[3..].map(word => parse_value(word)))
        if ignored > 0 { send(edit connection, "ignored {name} {time} {ignored}\n") }
        send_reports(edit connection, edit session)
        if session.held_samples() > max_held_samples {
          refuse("more than {max_held_samples} samples are waiting")
        }
      }
      ["end"] => return
      else => refuse("expected data STATION TIME VALUE... or end")
    }
  }
}

fn finish(edit connection: listener.Connection, edit session: Watch) {
  session.finish()
  send_reports(edit connection, edit session)
  connection.mark_idle()  // Otherwise a failure from here on resets the connection.
}

fn parse_value(word: Str) -> i32 fails Refusal {
  i32.of(whole_number(word)) else refuse("a sample has to fit in 32 bits")
}

fn send_reports(edit connection: listener.Connection, edit session: Watch) {
  while session.next_report() is some(due) { send(edit connection, due.lines()) }
}

fn send(edit connection: listener.Connection, lines: Str) {
  connection.send_while_reading(lines, max_unread_input)
}

fn read_setup(edit connection: listener.Connection) -> Setup {
  var declared = Setup()
  loop {
    line = read_command(edit connection)
    words = line.words().list()
    match words {
      ["set", name, value] => declared.set(name, value)
      ["station", name, site, rate] => declared.add_station(name, site, whole_number(rate))
      ["band", ..] => declared.choose_band(words[1..])
      ["start"] => return declared
      else => refuse("expected set NAME VALUE, station NAME SITE RATE, band LOW HIGH or start")
    }
  }
}

// Returns the next line that isn't blank.
fn read_command(edit connection: listener.Connection) -> Text {
  loop {
    connection.mark_idle()  // A shutdown doesn't wait for a connection that is between lines.

    // The listener would close at once for silence, but after a refusal it allows `close_wait`.
    bytes = connection.read_line(max_line_size) catch :idle { refuse(silence) }
    line = bytes.into_text() else refuse("expected text")
    if not line.is_blank() { return line }
  }
}

// The listener calls this whenever a connection ends, unless handle_connection returned normally.
pub fn send_goodbye(socket: net.Conn, reason: listener.EndReason) {
  message: Str = match reason {
    :full => "the server is full"
    :draining => "the server is shutting down"
    :idle => silence
    :too_long => "the line is too long"
    :closed => "the input stopped without end"
    :stopped(_) | :aborted => return
  }

  _ = Net.write(socket, "error {message}\n")
}

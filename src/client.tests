// What the tests in main.tests send to the server, and how they read its replies. Times are in
// milliseconds. A signal gives a station's value at a time, or none if that sample is missing.
import server/scenarios { write_bytes }

// Sends text on the named connection, which stays open, and returns what arrives within a second.
pub fn send(connection: Str, text: Str) -> Text {
  write_bytes(connection, text, 1s).bytes().utf8_lossy()
}

pub fn expect_refusal(connection: Str, text: Str, reason: Str) {
  reply = write_bytes(connection, text, 1s)
  expect reply.bytes().utf8_lossy() == "error {reason}\n"
  expect reply.is_closed()
}

// Stations A, B, C and so on, at sites a, b and c, with these rates.
pub data Network {
  rates: List<Int>,
  line_length: Int = 1000,  // how much of a station's signal goes in one line
}

fn name_of(station: Int) -> Char { Char(u8(Int('A') + station)) }

// Declares the stations, adds these lines, and starts.
pub fn Network.setup(self, lines: Str = "") -> Text {
  var text = ""
  for station, rate in @rates {
    name = name_of(station)
    text.add("station {name} {name.lower_ascii()} {rate}\n")
  }

  "{text}{lines}\nstart\n"
}

// Every station's signal from `from` until just before `to`, in order of time.
pub fn Network.data_lines(self, from: Int, to: Int, signal: fn(Char, Int) -> Int?) -> Text {
  var text = ""
  for start in from..to by @line_length {
    for station, rate in @rates {
      name = name_of(station)
      end = min(start + @line_length, to)
      text.add(station_lines(name, rate, start, end, time => signal(name, time)))
    }
  }

  text
}

// A data line for each unbroken run of one station's samples.
pub fn station_lines(name: Char, rate: Int, from: Int, to: Int, value_at: fn(Int) -> Int?) -> Text {
  var text = "", is_in_run = false
  for time in from..to by 1000 / rate {
    value = value_at(time)
    if is_in_run and value is none { text.add("\n") }
    if not is_in_run and value is not none { text.add("data {name} {time}") }
    if value is some(count) { text.add(" {count}") }
    is_in_run = value is not none
  }

  if is_in_run { text + "\n" } else { text }
}

// The whole reply to a session with these setup lines, whose signal runs from time 0 to `length`.
pub fn Network.reply(
  self,
  connection: Str,
  lines: Str,
  length: Int,
  signal: fn(Char, Int) -> Int?,
) -> Text {
  send(connection, "{@setup(lines)}{@data_lines(0, length, signal)}end\n")
}

// Checks that the only clip is just the signal from `from` to `to`, a minute at a time.
pub fn Network.expect_clip(self, reply: Str, from: Int, to: Int, signal: fn(Char, Int) -> Int?) {
  sent = Network { ..self, line_length: 60_000 }.data_lines(from, to, signal)
  expect reply.lines().filter(line => line.starts_with("clip "))
    == sent.replace("data ", "clip 1 ").lines()
}

// A reply's lines, apart from `ready` and the clips.
pub fn reports_in(reply: Str) -> List<Text> {
  reply.lines()
    .filter(line => line != "ready" and not line.starts_with("clip "))
    .map(line => copy line)
}

// The reports and totals of a session's only event, in which each of these stations triggers from
// `onset` to `end`. Its clip has the default lead-in, and the default tail unless `done` is given.
pub fn one_event(
  onset: Int,
  end: Int,
  done: Int? = none,
  names: Str = "ABC",
  lone_count: Int = 0,
) -> List<Text> {
  sites = names.char_list().map(name => "{name.lower_ascii()}")
  onsets = names.char_list().map(name => "onset 1 {name} {name.lower_ascii()} {onset} {end}")
  ["event 1 {onset - 10_000} {sites.join(" ")}"]
    + onsets
    + ["done 1 {done else (end + 5000)}", "end 1 {lone_count}"]
}

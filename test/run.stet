// Tries the built server over real sockets, at the largest sizes that it allows. It's run in an
// empty folder, with the program's path in PROGRAM and a free port in PORT.
import exec
import net
import settings
import streams
import tasks

fn main() {
  program = Env.get("PROGRAM") else panic("PROGRAM isn't set")
  port = settings.port("PORT") else panic("PORT isn't set")
  command = exec.any_program(program, ["--listen", "127.0.0.1:{port}"])
  :started(server) = exec.start(command, exec.Start { output: :pipe, error: :inherit })
    else panic("the server didn't start")
  if Exec.stream(server, :output)?.next() is none { panic("the server didn't start") }

  watch_largest_network(port, "")
  watch_largest_network(port, "band 0.5 400\nband 2 400{" 255".repeat(262_000)}\n")
  watch_largest_network(port, "set shortest 10000\n", has_cracks: true)
  return_largest_backlog(port)
  refuse_too_much(port)
  outlast_wrong_clock(port)
  read_late(port)

  if exec.stop(server, :term, 10s) is not :exited(0) { panic("the server didn't stop cleanly") }
}

// Ten minutes of 256 stations at 100 Hz, all sent before any report is read.
fn watch_largest_network(port: net.Port, setup_lines: Str, has_cracks: Bool = false) {
  client = net.connect("127.0.0.1", port)
  for station in 0..256 { client.add("station {station} site{station / 4} 100\n") }
  client.add("{setup_lines}start\n")
  for from in 0..600_000 by 5000 {
    // Well after the quake's clip, frost cracks at every station at once.
    crack = if has_cracks and from >= 400_000 and from % 10_000 == 0 { 20_000 } else { 0 }
    for station in 0..256 { client.add(data_line(station, from, 500, crack)) }
  }

  client.add("end\n")
  replies = read_replies(client)
  event = replies.only("event")
  length = number(replies.only("done")[2]) - number(event[2])
  verify(number(event[2]) == quake_at - 10_000, "the clip begins with the lead-in")
  verify(replies.count("onset") == 256, "every station has an onset")
  verify(replies.samples == 256 * length / 10, "the clip has every sample")
  verify(replies.lines.last() == "end 1 4", "the train's four sensors are dismissed")
}

// Nearly ten million samples wait for a silent station, and then all come back as one clip.
fn return_largest_backlog(port: net.Port) {
  client = net.connect("127.0.0.1", port)
  client.add("set sites 2\nset lead 86400000\nset tail 86400000\nset wait 86400000\n")
  client.add("station 0 north 100\nstation 1 south 100\nstation silent east 100\nstart\n")
  for from in 0..50_000_000 by 1_000_000 {
    for station in 0..2 { client.add(data_line(station, from, 100_000)) }
  }

  client.add("end\n")
  verify(read_replies(client).samples == 10_000_000, "the whole backlog comes back")
}

fn refuse_too_much(port: net.Port) {
  setup = "set sites 2\nstation 0 north 100\nstation 1 south 100\nstart\n"
  fullest_line = "data 0 TIME{" 0".repeat(500_000)}\n"
  _ = tasks.map_index(3, i => {
    client = net.connect("127.0.0.1", port)
    client.add(setup)
    reason: Str = match i {
      0 => {
        for n in 0..21 { client.add(fullest_line.replace("TIME", "{n * 5_000_000}")) }
        "more than 10000000 samples are waiting"
      }
      1 => {
        client.add("data 0 0{" 0".repeat(1 << 19)}\n")
        "the line is too long"
      }
      else => {
        Net.shutdown(client)
        "the input stopped without end"
      }
    }

    verify(read_replies(client).lines == ["ready", "error {reason}"], reason)
  })
}

// One station's clock jumps years ahead and stays there, for more samples than a session can hold.
fn outlast_wrong_clock(port: net.Port) {
  client = net.connect("127.0.0.1", port)
  client.add("station A a 1\nstation B b 1\nstation C c 1\nstation D d 1000\nstart\ndata D 0 0\n")
  zeros = " 0".repeat(100_000)
  strays = List.filled_by(110, n => 619_315_200_000 + n * 100_000)
  for second in 0..120 {
    if second == 10 {
      for time in strays { client.add("data D {time}{zeros}\n") }
    }

    value = if second == 80 { 900 } else { second % 2 }
    for name in ["A", "B", "C"] { client.add("data {name} {second * 1000} {value}\n") }
  }

  client.add("end\n")
  var reader = streams.LineReader.new_fail_fast(1 << 20), lines = List<Text>()
  while client.next_line(edit reader) { lines.push(reader.line().utf8_lossy()) }
  lines.retain(line => not line.starts_with("clip "))
  reports: List<Text> = [
    "event 1 70000 a b c",
    "onset 1 A a 80000 82000",
    "onset 1 B b 80000 82000",
    "onset 1 C c 80000 82000",
    "done 1 87000",
    "end 1 0",
  ]

  notices = strays.map(time => "ignored D {time} 100000")
  verify(lines == ["ready"] + notices + reports, "a wrong clock's lines are just ignored")
}

// However a session ends, a client that hasn't read that far may pause, and may go on sending.
fn read_late(port: net.Port) {
  endings: List<(Text, Text)> = [
    ("data 0 400000 1.5", "error expected a whole number"),
    ("data 0 400000{" 0".repeat(1 << 19)}", "error the line is too long"),
    ("end", "end 1 1"),
  ]

  _ = tasks.map(endings, ((ending, last_line)) => {
    client = net.connect("127.0.0.1", port)
    client.add("set sites 2\nset lead 86400000\nset tail 86400000\n")
    client.add("station 0 north 100\nstation 4 south 100\nstart\n")
    for station in [0, 4] { client.add(data_line(station, 0, 40_000)) }
    client.add("{ending}\n")
    for pause in [3s, 1s, 1s, 1s, 1s, 1s, 1s, 1s] {
      _ = tasks.sleep(pause)
      client.add("\n")
    }

    replies = read_replies(client)
    verify(replies.samples == 80_000, "the whole clip comes back")
    verify(replies.lines.last() == last_line, last_line)
  })
}

const train_at = 100_000
const quake_at = 300_000

// Noise on an offset. A train passes the first site, and a quake reaches each site 100 ms apart.
fn value_at(station: Int, time: Int) -> Int {
  arrival = quake_at + station / 4 * 100
  is_loud =
    arrival <= time < arrival + 8000 or (station < 4 and train_at <= time < train_at + 40_000)
  noise = (time / 10 * 7919 + station * 104_729) % 41 - 20
  station * 10 + if is_loud { noise * 1000 + 500_000 * (time / 10 % 2 * 2 - 1) } else { noise }
}

// `crack` is added to the first sample.
fn data_line(station: Int, from: Int, count: Int, crack: Int = 0) -> Text {
  var line = "data {station} {from} {value_at(station, from) + crack}"
  for i in 1..count { line.add(" {value_at(station, from + i * 10)}") }
  line + "\n"
}

// `lines` leaves out the clips, and `samples` counts what they held.
type Replies { lines: List<Text> = [], samples: Int = 0 }

fn Replies.count(self, kind: Str) -> Int { @lines.count(line => line.starts_with(kind)) }

fn Replies.only(self, kind: Str) -> List<Str> {
  verify(@count(kind) == 1, "there's one {kind} line")
  (@lines.first_where(line => line.starts_with(kind)) else panic("it was counted")).words().list()
}

// Reads until the server closes, and checks that each clip's samples are the originals, once each.
fn read_replies(client: net.Conn) -> Replies {
  var replies = Replies {}, reader = streams.LineReader.new_fail_fast(1 << 20)
  var clipped_until = Map<Int, Int>()
  while client.next_line(edit reader) {
    line = reader.line().utf8_lossy()
    words = line.words().list()
    ["clip", _, name, start, ..] = words else {
      replies.lines.push(line)
      continue
    }

    station = number(name)
    var time = number(start)
    verify(time == (clipped_until.get(station) else time), "a clip has no repeat and no hole")
    for word in words[4..] {
      verify(number(word) == value_at(station, time), "a clip has the original samples")
      time += 10
      replies.samples += 1
    }

    clipped_until[station] = time
  }

  replies
}

fn number(word: Str) -> Int { word.to_int() else panic("not a number") }

fn verify(holds: Bool, what: Str) {
  if not holds {
    Log.line("expected: {what}")
    panic("a check failed")
  }
}

// These tests run the real main on a simulated network and clock. They're grouped by the rule
// that they check, and client.tests has the helpers that talk to the server.
import math { tau }
import tasks
import server/scenarios { checkpoint, send_sigterm, wait, write_bytes }
import ./client { Network, expect_refusal, one_event, reports_in, send, station_lines }
import ./model

fn with_server(scenario: fn()) {
  scenarios.run(main, settings: ["--listen", "127.0.0.1:8090"], scenario)
}

// Each has stations A, B and C, at separate sites.
const slow: Network = Network { rates: [1, 1, 1] }
const batched: Network = Network { rates: [40, 40, 40] }      // a second to a line
const live: Network = Network { ..batched, line_length: 25 }  // a sample to a line

const three_sites = "station A north 100\nstation B south 40\nstation C east 1\n"

// One sample a second. A and A2 are at one site.
const small_network = """
  set sites 2
  set spread 2000
  set long 5000
  set lead 2000
  set tail 1000
  station A north 1
  station A2 north 1
  station B south 1
  start

  """

fn start_session(connection: Str) { expect send(connection, small_network) == "ready\n" }

// ## Signals that several sections use

// A background of one count, at one sample a second.
fn flicker(time: Int) -> Int { time / 1000 % 2 }

fn spike_at(spike: Int?, time: Int) -> Int {
  if time == spike { 900 } else { flicker(time) }
}

fn noise(time: Int, size: Int = 10) -> Int {
  if time / 25 % 2 == 0 { -size } else { size }
}

// Noise, with shaking of this size in its place from `from` until just before `to`.
fn shaking(time: Int, from: Int, to: Int, size: Int = 2000) -> Int {
  if from <= time < to { noise(time, size) } else { noise(time) }
}

fn wave(size: F64, frequency: F64, time: Int) -> F64 {
  size * (tau * frequency * F64(time) / 1000.0).sin()
}

fn rounded(value: F64) -> Int { value.round().to_int() else panic("it's finite") }

// Ocean swell over a little noise, which a quake makes 20 times as strong for 2 s.
fn swell(time: Int, quake: Int?) -> Int {
  is_quaking = quake is some(from) and from <= time < from + 2000
  rounded(wave(10_000.0, 0.2, time) + wave(if is_quaking { 400.0 } else { 20.0 }, 5.0, time))
}

fn quake_in_swell(_name: Char, time: Int) -> Int? { swell(time, 80_000) }

fn long_quake(time: Int) -> Int { shaking(time, 80_000, 140_000) }

fn cut_quake(time: Int) -> Int? {
  if time == 82_000 { none } else { long_quake(time) }
}

// ## The setup

test "a session starts once its stations are declared" with scenarios {
  with_server(() => {
    expect send("a", "{three_sites}\r\n\nset trigger 2.5\r\n") == ""
    expect send("a", "start\n") == "ready\n"
  })
}

test "a bad setup is refused with its reason" with scenarios {
  bad_name = "a name is 1 to 64 letters, digits, dots, dashes or underscores"
  unknown_line = "expected set NAME VALUE, station NAME SITE RATE, band LOW HIGH or start"
  cases: List<(Text, Text)> = [
    ("hello", unknown_line),
    ("bands 2 8", unknown_line),
    ("set color 1", "unknown setting"),
    ("set sites 1", "expected 2 to 256 sites"),
    ("set spread -1", "expected 0 to 86400000 ms"),
    ("set lead 1.5", "expected a whole number"),
    ("set shortest -1", "expected 0 to 86400000 ms"),
    ("set shortest 86400001", "expected 0 to 86400000 ms"),
    ("set shortest 1.5", "expected a whole number"),
    ("set short 0", "expected 1 to 3600000 ms"),
    ("set trigger high", "expected a number"),
    ("set release 0.5", "expected a ratio from 1 to 1000"),
    ("set short 6001", "long has to be at least 5 times short"),
    ("set short 999", "short is less than one sample of C"),
    ("set release 3", "trigger has to be more than release"),
    ("station A west 100", "A is already declared"),
    ("station D west 0", "the rate has to divide 1000"),
    ("station D west 30", "the rate has to divide 1000"),
    ("station D/1 west 100", bad_name),
    ("station D {"w".repeat(65)} 100", bad_name),
    ("station D east 100\nset sites 4", "an event needs 4 sites, and the stations are at 3"),
    (List.filled_by(254, i => "station S{i} west 1").join("\n"), "more than 256 stations"),
  ]

  with_server(() => {
    for i, (lines, reason) in cases {
      expect_refusal("client-{i}", "{three_sites}{lines}\nstart\n", reason)
    }
  })
}

test "a trigger has to be less than long over short" with scenarios {
  with_server(() => {
    reason = "trigger has to be less than long over short"
    expect_refusal("a", slow.setup("set long 5000\nset trigger 5"), reason)
    expect send("b", slow.setup("set long 5000\nset trigger 4.9")) == "ready\n"
    expect send("c", slow.setup("set long 5500\nset trigger 5")) == "ready\n"
  })
}

test "`shortest` has to be at most `longest`, which is the last thing that's checked"
    with scenarios {
  too_long = "shortest has to be at most longest"
  cases: List<(Text, Text)> = [
    ("set shortest 180001", too_long),
    ("set shortest 86400000", too_long),
    ("set shortest 4001\nset longest 4000", too_long),
    ("set longest 4000\nset shortest 4001", too_long),
    ("set shortest 180001\nset sites 4", "an event needs 4 sites, and the stations are at 3"),
    ("set shortest 180001\nset trigger 30", "trigger has to be less than long over short"),
    ("set shortest 180001\nband 2 8", "A is too slow for its band"),
    ("set shortest 180001\nband 0.2 0.4 C", "short is less than half a cycle of C's band"),
  ]

  with_server(() => {
    for i, (lines, reason) in cases { expect_refusal("client-{i}", slow.setup(lines), reason) }

    expect send("a", slow.setup("set shortest 180000")) == "ready\n"
    expect send("b", slow.setup("set shortest 3600000\nset longest 3600000")) == "ready\n"
  })
}

test "a bad band is refused with its reason" with scenarios {
  bad_band = "expected a band from 0.01 to 400, with HIGH at least twice LOW"
  cases: List<(Text, Text)> = [
    ("band 2 3.9", bad_band),
    ("band 0.009 8", bad_band),
    ("band 2 401", bad_band),
    ("band nan 8", bad_band),
    ("band 2 inf", bad_band),
    ("band 2", bad_band),
    ("band", bad_band),
    ("band 2 A", bad_band),
    ("band 8 2 D", bad_band),
    ("band 2 8 D", "unknown station"),
    ("band off A D\nstation D d 40", "unknown station"),
    ("band 0.4 8", "short is less than half a cycle of A's band"),
    ("band 2 8\nstation D d 8", "D is too slow for its band"),
    ("station D d 1\nband 0.4 8 D", "D is too slow for its band"),
    ("band 9 18 C\nband 0.4 8 B", "short is less than half a cycle of B's band"),
    ("band 9 18\nset trigger 30", "trigger has to be less than long over short"),
  ]

  with_server(() => {
    for i, (lines, reason) in cases { expect_refusal("client-{i}", batched.setup(lines), reason) }
  })
}

test "a band at the very edge of its limits is taken" with scenarios {
  cases: List<Text> = [
    "band 0.4 8\nset short 1250",
    "band 0.5 8",
    "band 2 4",
    "band 0.01 400\nset short 50000\nset long 250000",
    "station D d 1000\nband 200 400 D",
    "station D d 1\nband 0.2 0.4 D\nset short 2500",
  ]

  with_server(() => {
    for i, lines in cases { expect send("client-{i}", batched.setup(lines)) == "ready\n" }
  })
}

test "names, rates and times at the very edge of their limits are taken" with scenarios {
  name = "aZ09._-".pad_end(64, 'x')
  others = List.filled_by(253, i => "station S{i} west 1\n").join("")
  setup = "set long 5000\nstation {name} {name} 1000\nstation a x 1\nstation A X 1\n{others}start\n"
  with_server(() => {
    expect send("a", setup) == "ready\n"
    expect send("a", "data a -1000000000000000 0 1 0 1 0 1 -2147483648\n") == ""
    expect send("a", "data A 999999999994000 0 1 0 1 0 1 2147483647\n") == ""
    expect send("a", "end\n").lines() == [
      "lone a x -999999999994000 -999999999993000",
      "lone A X 1000000000000000 1000000000001000",
      "end 0 2",
    ]
  })
}

// ## README.md

const readme: [u8] = embed "../README.md"

// The text in README.md between the first `before` and the next `after`.
fn readme_between(before: Str, after: Str) -> Text {
  text = readme.utf8_lossy()
  rest = text.cut_text(before).1 else panic("README.md has no such part")
  "{rest.cut_text(after).0}"
}

test "README.md's first example gets the reply that it shows" with scenarios {
  with_server(() => {
    expect send("a", readme_between("<<END\n", "END\n")) == readme_between("```text\n", "```")
  })
}

test "the errors for unknown lines name every line in README.md's table, and no other"
    with scenarios {
  rows = readme_between("| You send | Meaning |\n", "\n\n")
  documented = rows.lines().filter_map(row => row.strip_prefix("| `")?.cut('`').0)
  with_server(() => {
    start_session("b")
    named = ["a", "b"].flat_map(connection => {
      choices =
        send(connection, "hello\n").trim().trim_prefix("error expected ").replace(" or ", ", ")
      choices.split_text(", ").map(choice => "{choice}")
    })

    expect named.join("\n") == documented.join("\n")
  })
}

// ## Data lines that are refused or ignored

test "a bad data line is refused with its reason" with scenarios {
  cases: List<(Text, Text)> = [
    ("set sites 3", "expected data STATION TIME VALUE... or end"),
    ("data A", "expected data STATION TIME VALUE... or end"),
    ("data Z 0 1", "unknown station"),
    ("data A 0 1.5", "expected a whole number"),
    ("data A 0 2147483648", "a sample has to fit in 32 bits"),
    ("data A 500 1", "A's times have to be multiples of 1000"),
    ("data A -1000000000001000 1", "the time is out of range"),
    ("data A 1000000000000000 1 2", "the time is out of range"),
  ]

  with_server(() => {
    for i, (line, reason) in cases {
      start_session("client-{i}")
      expect_refusal("client-{i}", "{line}\nend\n", reason)
    }
  })
}

test "a line that isn't text is refused" with scenarios {
  with_server(() => {
    start_session("a")
    reply = write_bytes("a", concat(["data A 0 1 ", [0xff], "\n"]), 1s)
    expect reply.bytes().utf8_lossy() == "error expected text\n" and reply.is_closed()
  })
}

test "samples that are sent again are ignored, and the rest of their line is used" with scenarios {
  with_server(() => {
    start_session("a")
    expect send("a", "data A 0 0 1 0 1 0 1\ndata A 4000 500 -500 90\n") == "ignored A 4000 2\n"
    expect send("a", "end\n") == "lone A north 6000 7000\nend 0 1\n"
  })
}

test "a line that comes after its station's next is ignored, and leaves a gap" with scenarios {
  in_order = batched.data_lines(0, 120_000, (_, time) => shaking(time, 60_000, 70_000))
  var lines = in_order.lines()
  lines.swap(59 * 3, 60 * 3)  // These are A's lines for 59 and 60 s.
  with_server(() => {
    expect reports_in(send("a", "{batched.setup()}{lines.join("\n")}\nend\n"))
      == ["ignored A 59000 40", "lone B b 60000 75900", "lone C c 60000 75900", "end 0 2"]
  })
}

test "a far-future line at each of two sites is ignored, and stops no station" with scenarios {
  six = Network { rates: [1, 1, 1, 1, 1, 1] }
  before = six.data_lines(0, 5000, (_, time) => spike_at(80_000, time))
  after = six.data_lines(5000, 120_000, (_, time) => spike_at(80_000, time))
  strays = "data A 900000000000 0\ndata B 900000000000 0\n"
  with_server(() => {
    reply = send("a", "{six.setup()}{before}{strays}{after}end\n")
    notices: List<Text> = ["ignored A 900000000000 1", "ignored B 900000000000 1"]
    expect reports_in(reply) == notices + one_event(80_000, 82_000, names: "ABCDEF")
    for name in ["A", "B"] {
      expect reply.lines().has("clip 1 {name} 70000 0 1 0 1 0 1 0 1 0 1 900 1 0 1 0 1 0")
    }
  })
}

test "a line may be 30 days ahead, or any distance after a line with no values" with scenarios {
  quiet = slow.data_lines(0, 120_000, (_, time) => flicker(time))
  cases: List<(Text, Text)> = [
    ("data A 2592120000 5", ""),
    ("data A 2592121000 5", "ignored A 2592121000 1\n"),
    ("data A 9000000000\ndata A 9000000000 5\ndata B 9000000000 5", ""),
    ("data A 9000000500 5", "error A's times have to be multiples of 1000\n"),
    ("data A 1000000000000000 1 2", "error the time is out of range\n"),
    ("data A 9000000000 1.5", "error expected a whole number\n"),
  ]

  with_server(() => {
    for i, (lines, reply) in cases {
      expect send("client-{i}", slow.setup() + quiet) == "ready\n"
      expect send("client-{i}", "{lines}\n") == reply
    }
  })
}

// ## When reports come

test "a trigger is reported once every station is past its spread" with scenarios {
  with_server(() => {
    start_session("a")
    expect send("a", "data A 0 0 1 0 1 0 1 90 1 1 0 1 0\ndata A2 20000\n") == ""
    expect send("a", "data B 0 0 1 0 1 0 1 0 1\n") == ""
    expect send("a", "data B 8000 0\n") == "lone A north 6000 8000\n"
  })
}

test "an event's clip comes back as soon as no later event could overlap it" with scenarios {
  with_server(() => {
    start_session("a")
    expect send("a", "data A 0 0 1 0 1 0 1 90 1 1 0 1\ndata A2 0 7 7 7 7 7 8\ndata A2 20000\n")
      == ""
    expect send("a", "data B 0 4 5 4 5 4 5 4 -70 4 5 4 5\n")
      == "event 1 4000 north south\nonset 1 A north 6000 8000\nonset 1 B south 7000 9000\n"
    expect send("a", "data A 11000 0\n").lines() == [
      "clip 1 A 4000 0 1 90 1 1 0",
      "clip 1 A2 4000 7 8",
      "clip 1 B 4000 4 5 4 -70 4 5",
      "done 1 10000",
    ]

    expect send("a", "end\n") == "end 1 0\n"
  })
}

test "a station that falls silent in a quake doesn't hold up its clip" with scenarios {
  lines = live.data_lines(0, 300_000, (name, time) => {
    if name == 'A' and time >= 82_000 { none } else { long_quake(time) }
  })

  with_server(() => {
    expect reports_in(send("a", live.setup() + lines)).last() == "done 1 150900"
  })
}

// ## What a station can hear

test "a station that a train has triggered gets no onset for a quake" with scenarios {
  with_server(() => {
    reply = live.reply("a", "", 200_000, (name, time) => {
      if 120_000 <= time < 130_000 { return noise(time, 2000) }
      if name == 'C' { shaking(time, 90_000, 150_000, 60) } else { noise(time) }
    })

    expect reports_in(reply)
      == ["lone C c 90600 152000", "lone A a 120000 135900", "lone B b 120000 135900", "end 0 3"]
  })
}

test "a repeated last value can trigger, where a gap in its place doesn't" with scenarios {
  cases: List<(Int?, List<Text>)> = [(10, one_event(150_300, 330_300)), (none, ["end 0 0"])]
  with_server(() => {
    for i, (filler, reports) in cases {
      reply = live.reply("client-{i}", "", 400_000, (_, time) => {
        if 60_000 <= time < 150_000 { filler } else { noise(time) }
      })

      expect reports_in(reply) == reports
    }
  })
}

// ## The learning

test "with a band, the learning begins after the run-in" with scenarios {
  (quake, reports) = each((31_000, ["end 0 0"]), (32_000, one_event(32_250, 37_400)))
  with_server(() => {
    expect reports_in(batched.reply("a", "band 2 8", 120_000, (_, time) => swell(time, quake)))
      == reports
  })
}

// A tone that swells and fades for 80 s. That begins at 105 s at C, and at 125 s at the others.
fn swelling_tone(name: Char, time: Int) -> Int {
  since = time - if name == 'C' { 105_000 } else { 125_000 }
  size = if 0 <= since < 80_000 { 2020.0 + wave(1400.0, 0.125, since) } else { 20.0 }
  rounded(wave(size, 5.0, time))
}

const two_lone_tones: List<Text> = ["lone A a 125100 209850", "lone B b 125100 209850"]

test "strong shaking that begins in the learning gets no late onset" with scenarios {
  missing_from = each(0, 65_000)
  with_server(() => {
    reply = live.reply("a", "band 2 8", 250_000, (name, time) => {
      if name == 'C' and missing_from <= time < 80_000 { none } else { swelling_tone(name, time) }
    })

    expect reports_in(reply) == two_lone_tones + ["end 0 2"]
  })
}

test "a quake is found once shaking that began in the learning has died away" with scenarios {
  with_server(() => {
    reply = live.reply("a", "band 2 8", 350_000, (name, time) => {
      if name == 'C' and 65_000 <= time < 80_000 { return none }
      if 300_000 <= time < 310_000 { return rounded(wave(2020.0, 5.0, time)) }
      swelling_tone(name, time)
    })

    lines = reports_in(reply)
    expect lines[..2] == two_lone_tones and lines.last() == "end 1 2"
    onsets = lines.filter(line => line.starts_with("onset 1 ")).map(line => line.words().list())
    expect onsets.map(words => words[2]).sorted() == ["A", "B", "C"]
    expect onsets.all(words => words[4].to_int() is some(onset) and 300_000 <= onset <= 300_500)
  })
}

test "a huge spike leaves a station deaf for minutes, only if it's early in the learning"
    with scenarios {
  without_c: List<Text> = ["lone A a 120100 133400", "lone B b 120100 133400", "end 0 2"]
  (spike, reports) = each((3000, without_c), (10_000, one_event(120_100, 133_400)))
  with_server(() => {
    reply = live.reply("a", "", 200_000, (name, time) => {
      if name == 'C' and time == spike { 8_000_000 } else { shaking(time, 120_000, 130_000, 200) }
    })

    expect reports_in(reply) == reports
  })
}

test "noise after a flat start leaves a station deaf until `longest` after the learning"
    with scenarios {
  without_c: List<Text> = ["lone A a 120000 135900", "lone B b 120000 135900", "end 0 2"]
  (quake, reports) = each((120_000, without_c), (220_000, one_event(220_000, 235_900)))
  with_server(() => {
    reply = live.reply("a", "", 300_000, (name, time) => {
      if name == 'C' and time < 10_000 { 0 } else { shaking(time, quake, quake + 10_000) }
    })

    expect reports_in(reply) == reports
  })
}

// ## Gaps make no trigger and no second onset

// At ten samples a second, from `from` until just before `to`. A train passes for 40 s.
fn train_line(name: Char, from: Int, to: Int, arrival: Int) -> Text {
  station_lines(name, 10, from, to, time => {
    time / 100 % 2 * if arrival <= time < arrival + 40_000 { 1000 } else { 10 }
  })
}

test "a missing sample doesn't make an event of trains that are 17 s apart" with scenarios {
  bridge = each(0, 10_000)
  with_server(() => {
    expect send("a", "set bridge {bridge}\n") == ""
    expect send("a", Network { rates: [10, 10, 10] }.setup()) == "ready\n"

    // A's gap ends at 60 s, so unless it's bridged, A is learning when its train comes at 82 s.
    lines = [
      train_line('A', 0, 59_900, 82_000),
      train_line('B', 0, 200_000, 90_500),
      train_line('C', 0, 200_000, 99_100),
      train_line('A', 60_000, 200_000, 82_000),
    ]

    expect reports_in(send("a", "{lines.join("")}end\n"))
      == if bridge == 0 {
        ["lone B b 90500 136900", "lone C c 99100 145500", "end 0 2"]
      } else {
        ["lone A a 82100 128500", "lone B b 90500 136900", "lone C c 99100 145500", "end 0 3"]
      }
  })
}

test "separate trains don't get a second onset together after a gap" with scenarios {
  with_server(() => {
    reply = slow.reply("a", "", 120_000, (name, time) => {
      if time == 90_000 { return none }
      arrival = 41_000 + 20_000 * (Int(name) - Int('A'))
      flicker(time) * if arrival <= time < 110_000 { 900 } else { 1 }
    })

    expect reports_in(reply)
      == ["lone A a 41000 90000", "lone B b 61000 90000", "lone C c 81000 90000", "end 0 3"]
  })
}

test "one missing sample gives strong, slow waves no second onset" with scenarios {
  with_server(() => {
    reply = live.reply("a", "", 200_000, (name, time) => {
      if time == 124_000 { return none }
      since = time - 60_000 - 20_000 * (Int(name) - Int('A'))
      noise(time) + if 0 <= since < 80_000 { rounded(wave(1000.0, 0.05, since)) } else { 0 }
    })

    expect reports_in(reply)
      == ["lone A a 60475 124000", "lone B b 80475 124000", "lone C c 100475 124000", "end 0 3"]
  })
}

// ## Hearing again after a gap

fn lossy_quake(name: Char, time: Int) -> Int? {
  if name == 'C' and time % 25_000 == 24_000 { none } else { spike_at(80_000, time) }
}

test "a station that loses a sample every 25 s still has its part in an event" with scenarios {
  with_server(() => {
    reply = slow.reply("a", "", 120_000, lossy_quake)
    expect reports_in(reply) == one_event(80_000, 82_000)
    expect reply.lines().filter(line => line.starts_with("clip 1 C "))
      == ["clip 1 C 70000 0 1 0 1", "clip 1 C 75000 1 0 1 0 1 900 1 0 1 0 1 0"]
    expect reports_in(slow.reply("b", "set bridge 0", 120_000, lossy_quake))
      == ["lone A a 80000 82000", "lone B b 80000 82000", "end 0 2"]
  })
}

test "a station may come back at another offset, and triggers once it has settled" with scenarios {
  // Each case is the first time that's missing, the time of a spike if any, and the reports.
  cases: List<(Int, Int?, List<Text>)> = [
    (60_000, none, ["end 0 0"]),
    (60_000, 72_000, one_event(72_000, 74_000)),
    (60_000, 71_000, ["end 0 0"]),
    (59_000, 72_000, ["end 0 0"]),
  ]

  with_server(() => {
    for i, (gap, spike, reports) in cases {
      reply = slow.reply("client-{i}", "", 120_000, (_, time) => {
        if time < gap { return flicker(time) }
        if time < 70_000 { none } else { 50_000 + spike_at(spike, time) }
      })

      expect reports_in(reply) == reports
    }
  })
}

// It comes back from 10 s of silence at another offset.
fn swell_with_gap(time: Int, quake: Int?) -> Int? {
  if 50_000 <= time < 60_000 { return none }
  swell(time, quake) + if time >= 60_000 { 50_000 } else { 0 }
}

test "with a band, a station settles after the run-in, which goes into clips" with scenarios {
  quake: Int? = each(none, 63_000, 64_000)
  with_server(() => {
    reply = batched.reply("a", "band 2 8", 120_000, (_, time) => swell_with_gap(time, quake))
    if quake == 64_000 {
      expect reports_in(reply) == one_event(64_250, 69_400)
      batched.expect_clip(reply, 54_250, 74_400, (_, time) => swell_with_gap(time, quake))
    } else {
      expect reply == "ready\nend 0 0\n"
    }
  })
}

test "a background expires `long` plus `bridge` after the last settled sample" with scenarios {
  (last_lost, reports) = each((79_000, one_event(90_000, 92_000)), (81_000, ["end 0 0"]))
  with_server(() => {
    reply = slow.reply("a", "", 120_000, (_, time) => {
      if 41_000 <= time <= last_lost and time % 2000 == 1000 { return none }
      spike_at(90_000, time)
    })

    expect reports_in(reply) == reports
  })
}

// ## Shaking that lasts for `longest`

test "a lasting rise becomes the background, however many gaps it has" with scenarios {
  with_server(() => {
    reply = slow.reply("a", "set longest 20000", 120_000, (name, time) => {
      if time == 100_000 { return 9000 }
      if name != 'C' or time < 41_000 { return flicker(time) }
      if time % 10_000 == 5000 { none } else { flicker(time) * 100 }
    })

    expect reports_in(reply)
      == ["lone C c 41000 45000"] + one_event(100_000, 102_000, lone_count: 1)
  })
}

test "steady, slow waves become the background after `longest`" with scenarios {
  with_server(() => {
    reply = live.reply("a", "", 600_000, (name, time) => {
      has_waves = name == 'A' and time >= 60_000
      noise(time) + if has_waves { rounded(wave(5000.0, 1.0 / 34.0, time - 60_000)) } else { 0 }
    })

    expect reports_in(reply) == ["lone A a 60250 240250", "end 0 1"]
  })
}

test "`longest` ends a clip though the shaking goes on, with or without a gap" with scenarios {
  cases: List<(Int?, Int)> = [(none, 240_000), (62_000, 62_000)]
  with_server(() => {
    for i, (lost, end) in cases {
      reply = live.reply("client-{i}", "", 400_000, (_, time) => {
        if time == lost { none } else { shaking(time, 60_000, 360_000) }
      })

      expect reports_in(reply) == one_event(60_000, end, done: 245_000)
    }
  })
}

// ## Clips of shaking that a gap cuts into

test "a clip runs on through shaking whose trigger a missing sample ended" with scenarios {
  with_server(() => {
    reply = live.reply("a", "", 200_000, (_, time) => cut_quake(time))
    expect reports_in(reply) == one_event(80_000, 82_000, done: 150_900)
    live.expect_clip(reply, 70_000, 150_900, (_, time) => cut_quake(time))
  })
}

test "with a band too, that clip ends where the whole signal's does" with scenarios {
  cases: List<(Int?, Int)> = [(82_000, 82_000), (none, 145_225)]
  with_server(() => {
    for i, (lost, end) in cases {
      reply = live.reply("client-{i}", "band 2 8", 200_000, (_, time) => {
        size = if 80_000 <= time < 140_000 { 2000.0 } else { 20.0 }
        if time == lost { none } else { rounded(wave(size, 5.0, time)) }
      })

      expect reports_in(reply) == one_event(80_100, end, done: 150_225)
    }
  })
}

test "a long gap or the end of the stream ends that clip `tail` after it begins" with scenarios {
  (from, until, to) =
    each((100_000, 150_000, 105_000), (100_000, 200_000, 105_000), (82_000, 150_000, 87_000))
  with_server(() => {
    reply = live.reply("a", "", 200_000, (_, time) => {
      if from <= time < until { none } else { cut_quake(time) }
    })

    expect reports_in(reply) == one_event(80_000, 82_000, done: to)
  })
}

test "a quake whose clip overlaps one that has run on is part of that event" with scenarios {
  with_server(() => {
    reply = live.reply("a", "", 200_000, (_, time) => {
      if 158_000 <= time < 168_000 { noise(time, 2000) } else { cut_quake(time) }
    })

    expect reports_in(reply) == one_event(80_000, 82_000)[..4] + one_event(158_000, 173_900)[1..]
  })
}

// ## Cracks

// A crack is one loud sample. A quake is five, at every other second.
fn ground(time: Int, quakes: [Int], cracks: [Int]) -> Int {
  is_quaking = quakes.any(from => time - from is 0 | 2000 | 4000 | 6000 | 8000)
  if is_quaking or cracks.has(time) { 900 } else { flicker(time) }
}

test "shaking is a trigger if it lasts exactly `shortest`, and a crack if it's briefer"
    with scenarios {
  with_server(() => {
    for i, line in ["", "set shortest 0", "set shortest 2000"] {
      reply = slow.reply("client-{i}", line, 120_000, (_, time) => ground(time, [], [60_000]))
      expect reports_in(reply) == one_event(60_000, 62_000)
    }

    expect slow.reply("a", "set shortest 2001", 120_000, (_, time) => ground(time, [], [60_000]))
      == "ready\nend 0 0\n"
  })
}

test "a trigger that `longest` ends is long enough for an equal `shortest`" with scenarios {
  with_server(() => {
    lines = "set shortest 4000\nset longest 4000"
    expect reports_in(slow.reply("a", lines, 120_000, (_, time) => ground(time, [61_000], [])))
      == one_event(61_000, 65_000)
  })
}

test "`shortest` applies in a band too" with scenarios {
  (shortest, reports) = each((5150, one_event(80_250, 85_400)), (5151, ["end 0 0"]))
  with_server(() => {
    reply = batched.reply("a", "band 2 8\nset shortest {shortest}", 120_000, quake_in_swell)
    expect reports_in(reply) == reports
  })
}

test "a quake that a gap cuts short of `shortest` is a crack, and has no clip" with scenarios {
  with_server(() => {
    expect live.reply("a", "set shortest 4000", 200_000, (_, time) => cut_quake(time))
      == "ready\nend 0 0\n"
  })
}

fn quake_and_crack(name: Char, time: Int) -> Int? {
  if name == 'C' { ground(time, [], [60_000]) } else { ground(time, [61_000], []) }
}

test "a crack doesn't count toward `sites`" with scenarios {
  with_server(() => {
    expect slow.reply("a", "set shortest 4000", 120_000, quake_and_crack)
      == "ready\nlone A a 61000 71000\nlone B b 61000 71000\nend 0 2\n"
    expect slow.reply("b", "", 120_000, quake_and_crack).ends_with("end 1 0\n")
  })
}

test "a crack doesn't begin an event or get a line, but its samples are in the clip"
    with scenarios {
  with_server(() => {
    reply = slow.reply("a", "set shortest 4000", 120_000, (name, time) => match name {
      'A' => ground(time, [61_000], [56_000])
      'B' => ground(time, [61_000], [100_000])
      else => ground(time, [61_000], [])
    })

    expect reports_in(reply) == one_event(61_000, 71_000)
    expect reply.lines().filter(line => line.starts_with("clip 1 A "))
      == ["clip 1 A 51000 1 0 1 0 1 900 1 0 1 0 900 0 900 0 900 0 900 0 900 0 1 0 1 0 1"]
  })
}

fn crack_between_quakes(_name: Char, time: Int) -> Int? { ground(time, [45_000, 81_000], [68_000]) }

test "a crack doesn't join two events" with scenarios {
  with_server(() => {
    joined = slow.reply("a", "", 120_000, crack_between_quakes)
    expect reports_in(joined).filter(line => not line.starts_with("onset "))
      == ["event 1 35000 a b c", "done 1 96000", "end 1 0"]

    apart = slow.reply("b", "set shortest 4000", 120_000, crack_between_quakes)
    expect reports_in(apart) == [
      "event 1 35000 a b c",
      "onset 1 A a 45000 55000",
      "onset 1 B b 45000 55000",
      "onset 1 C c 45000 55000",
      "done 1 60000",
      "event 2 71000 a b c",
      "onset 2 A a 81000 91000",
      "onset 2 B b 81000 91000",
      "onset 2 C c 81000 91000",
      "done 2 96000",
      "end 2 0",
    ]
  })
}

// ## Bands

test "a band finds a quake under the swell, and the clips still have the swell" with scenarios {
  with_server(() => {
    expect reports_in(batched.reply("a", "", 120_000, quake_in_swell)) == ["end 0 0"]
    reply = batched.reply("b", "band 2 8", 120_000, quake_in_swell)
    expect reports_in(reply) == one_event(80_250, 85_400)
    batched.expect_clip(reply, 70_250, 90_400, quake_in_swell)
  })
}

test "hum above the band doesn't trigger" with scenarios {
  (lines, reports) = each(("", one_event(50_100, 55_300)), ("band 2 8", ["end 0 0"]))
  with_server(() => {
    reply = batched.reply("a", lines, 120_000, (_, time) => {
      hum = if 50_000 <= time < 52_000 { 400.0 } else { 0.0 }
      rounded(wave(20.0, 5.0, time) + wave(hum, 16.0, time))
    })

    expect reports_in(reply) == reports
  })
}

test "a station's own band beats the one for all, and otherwise the later line wins"
    with scenarios {
  without_c: List<Text> = ["lone A a 80250 85400", "lone B b 80250 85400", "end 0 2"]
  cases: List<(Text, List<Text>)> = [
    ("band off C\nband 2 8", without_c),
    ("band 2 8\nband off C", without_c),
    ("band 2 8 A B C\nband off", one_event(80_250, 85_400)),
    ("band 2 8 A B C\nband off C", without_c),
    ("band off A B C\nband 2 8 B A", without_c),
    ("band 2 8\nband off", ["end 0 0"]),
    ("band 8 16\nband 2 8", one_event(80_250, 85_400)),
  ]

  with_server(() => {
    for i, (lines, reports) in cases {
      expect reports_in(batched.reply("client-{i}", lines, 120_000, quake_in_swell)) == reports
    }
  })
}

test "a slower station's band ends at two fifths of its rate" with scenarios {
  too_slow = Network { rates: [40, 40, 8] }
  with_server(() => {
    reply = Network { rates: [40, 40, 20] }.reply("a", "band 2 16", 120_000, quake_in_swell)
    expect reports_in(reply) == [
      "event 1 70200 a b c",
      "onset 1 A a 80200 85375",
      "onset 1 B b 80200 85375",
      "onset 1 C c 80250 85300",
      "done 1 90375",
      "end 1 0",
    ]

    expect send("b", Network { rates: [40, 40, 10] }.setup("band 2 16")) == "ready\n"
    expect_refusal("c", too_slow.setup("band 2 16"), "C is too slow for its band")
    expect send("d", too_slow.setup("band 2 16\nband off C")) == "ready\n"
  })
}

// ## The end of a session

test "end reports a trigger that's still open, and closes the connection" with scenarios {
  with_server(() => {
    start_session("a")
    reply = write_bytes("a", "data B -7000 0 1 0 1 0 1 90\nend\n", 1s)
    expect reply.bytes().utf8_lossy() == "lone B south -1000 0\nend 0 1\n"
    expect reply.is_closed()
  })
}

test "lines after end are dropped without a word" with scenarios {
  with_server(() => {
    expect send("a", live.setup()) == "ready\n"
    expect send("a", "data A 0 1\nend\ndata A 25 1\nhello\nend\n") == "end 0 0\n"
  })
}

test "an event that's under way is still reported if the session is cut short" with scenarios {
  reason = each("unknown station", "silent for too long", "the server is shutting down")
  with_server(() => {
    start_session("a")
    expect send("a", "data A 0 0 1 0 1 0 1 90\ndata B 0 4 5 4 5 4 5 -70\n") == ""
    match reason {
      "silent for too long" => wait(60s)
      "the server is shutting down" => send_sigterm()
      else => {}
    }

    expect send("a", if reason == "unknown station" { "data Z 0\n" } else { "" }).lines() == [
      "event 1 4000 north south",
      "onset 1 A north 6000 7000",
      "onset 1 B south 6000 7000",
      "clip 1 A 4000 0 1 90",
      "clip 1 B 4000 4 5 -70",
      "done 1 8000",
      "error {reason}",
    ]
  })
}

test "a silent client is told why it's dropped" with scenarios {
  with_server(() => {
    expect send("a", three_sites) == ""
    wait(60s)
    expect_refusal("a", "", "silent for too long")
  })
}

test "a shutdown doesn't wait for an idle client" with scenarios {
  with_server(() => {
    expect send("a", three_sites) == ""
    since = checkpoint()
    send_sigterm()
    expect since.exit_codes() == [0]
    expect checkpoint().at - since.at < 1000
    expect_refusal("a", "", "the server is shutting down")
  })
}

// ## Several sessions at once

test "sessions that run at once don't mix their stations" with scenarios {
  with_server(() => {
    replies = simulate(only: [], () => tasks.map_index(3, i => {
      start_session("client-{i}")
      _ = send("client-{i}", "data A {i * 1000} 0 1 0 1 0 1 90\n")
      send("client-{i}", "end\n")
    }))

    for i, reply in replies {
      expect reply == "lone A north {6000 + i * 1000} {7000 + i * 1000}\nend 0 1\n"
    }
  })
}

test "random sessions get the model's lines, several at once and however they're split"
    with scenarios {
  set_time_limit(120s)
  with_server(() => {
    replies = tasks.map_index(40, max_tasks: 4, seed => {
      session = model.Session(
        seed,
        uses_defaults: seed < 32 and seed % 2 == 0,
        has_bands: 24 <= seed < 36,
        has_shortest: seed >= 32,
      )
      var reply = ""
      for piece in session.input.bytes.chunks(300 + seed * 97) {
        reply.add(write_bytes("client-{seed}", piece, 200ms).bytes().utf8_lossy())
      }

      session.expect_reply(reply)
      reply
    })

    all = replies.join("")
    expect all.count("event ") > 10 and all.count("lone ") > 10 and all.count("ignored ") > 10
  })
}

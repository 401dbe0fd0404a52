// Compares a Watch with a slow model of README.md's rules, which sees a whole session at once and
// calls none of the server's code. The sessions are random, with gaps, mixed rates and shared
// sites.
import random
import ./setup { Setup }
import ./watch { Watch }

data Rules {
  sites: Int,
  spread: Int,
  short: Int,
  long: Int,
  trigger: F64,
  release: F64,
  longest: Int,
  lead: Int,
  tail: Int,
}

data Point { time: Int, value: i32 }
data Stream { name: Text, site: Text, period: Int, points: List<Point> }
data Shake { name: Text, site: Text, onset: Int, end: Int }

// The stretch of time that belongs to one event, and the sites that began it.
data Quake { from: Int, to: Int, agreed_until: Int, sites: List<Text> }

fn unbroken_runs(stream: Stream) -> List<List<Point>> {
  var runs = List<List<Point>>()
  for i, point in stream.points {
    if i == 0 or point.time - stream.points[i - 1].time > stream.period { runs.push([]) }
    runs[runs.size - 1].push(point)
  }

  runs
}

fn shakes_in(run: [Point], stream: Stream, rules: Rules) -> List<Shake> {
  var shakes = List<Shake>(), is_open = false
  var offset = F64(run[0].value), recent = 0.0, background = 0.0
  for point in run[1..] {
    age = point.time - run[0].time
    short_share = F64(stream.period) / F64(min(age, rules.short))
    size = (F64(point.value) - offset).abs()
    offset += (F64(point.value) - offset) * short_share
    recent += (size - recent) * short_share
    ratio = recent / max(background, 1.0)

    if is_open {
      edit shake = shakes[shakes.size - 1]
      is_shaking = ratio > rules.release
      is_open = is_shaking and point.time < shake.onset + rules.longest
      if is_open { shake.end += stream.period } else if is_shaking { background = recent }
    } else if age >= rules.long and ratio >= rules.trigger {
      is_open = true
      end = point.time + stream.period
      shakes.push(Shake { name: stream.name, site: stream.site, onset: point.time, end })
    } else {
      background += (size - background) * (F64(stream.period) / F64(min(age, rules.long)))
    }
  }

  shakes
}

fn sites_from(start: Int, shakes: [Shake], rules: Rules) -> List<Text> {
  inside = shakes.filter(shake => start <= shake.onset <= start + rules.spread)
  Set.of(inside.map(shake => shake.site)).keys().sorted()
}

// Every line that a session should get, with a line for each sample of a clip, in no order.
fn expected_facts(streams: [Stream], rules: Rules) -> List<Text> {
  shakes = streams
    .flat_map(stream => unbroken_runs(stream).flat_map(run => shakes_in(run, stream, rules)))
    .sorted_by(shake => shake.onset)
  agreed_starts = shakes
    .map(shake => shake.onset)
    .filter(start => sites_from(start, shakes, rules).size >= rules.sites)

  var facts = List<Text>(), quakes = List<Quake>()
  for shake in shakes {
    about = "{shake.name} {shake.site} {shake.onset} {shake.end}"
    start = agreed_starts.last_where(time => time <= shake.onset <= time + rules.spread) else {
      facts.push("lone {about}")
      continue
    }

    from = shake.onset - rules.lead
    to = shake.end + rules.tail
    if edit quakes.last() is some(quake)
        and (from < quake.to or shake.onset <= quake.agreed_until) {
      quake.to = max(quake.to, to)
      quake.agreed_until = start + rules.spread
    } else {
      sites = sites_from(start, shakes, rules)
      quakes.push(Quake { from, to, agreed_until: start + rules.spread, sites })
    }

    facts.push("onset {quakes.size} {about}")
  }

  for i, quake in quakes {
    facts.push("event {i + 1} {quake.from} {quake.sites.join(" ")}")
    facts.push("done {i + 1} {quake.to}")
    for stream in streams {
      for point in stream.points.filter(each => quake.from <= each.time < quake.to) {
        facts.push("clip {i + 1} {stream.name} {point.time} {point.value}")
      }
    }
  }

  facts
}

fn facts_in(output: Str, streams: [Stream]) -> List<Text> {
  var facts = List<Text>()
  for line in output.lines() {
    words = line.words().list()
    ["clip", number, name, start, ..] = words else {
      facts.push(line)
      continue
    }

    stream = streams.first_where(each => each.name == name) else panic("an unknown station")
    time = start.to_int() else panic("not a time")
    for i, value in words[4..] {
      facts.push("clip {number} {name} {time + i * stream.period} {value}")
    }
  }

  facts
}

fn pick<T: Copy>(edit rng: random.Rng, choices: [T]) -> T { choices[rng.below(choices.size)] }

fn random_rules(edit rng: random.Rng) -> Rules {
  Rules {
    sites: pick(edit rng, [2, 3]),
    spread: pick(edit rng, [0, 1000, 2500, 8000, 70_000]),
    short: pick(edit rng, [1000, 1200]),
    long: pick(edit rng, [6000, 15_000]),
    trigger: pick(edit rng, [2.25, 3.0, 8.0]),
    release: pick(edit rng, [1.0, 1.5, 2.0]),
    longest: pick(edit rng, [1, 4000, 180_000]),
    lead: pick(edit rng, [0, 1000, 4300, 65_000]),
    tail: pick(edit rng, [0, 2000, 9100]),
  }
}

// Three minutes around time 0, in which each station feels most of the same bursts a little apart.
fn random_streams(edit rng: random.Rng) -> List<Stream> {
  bursts = List.filled_by(rng.below(9), _ => rng.below(180) * 1000 - 60_000)
  List.filled_by(3 + rng.below(4), index => {
    period = pick(edit rng, [250, 500, 1000])
    felt = bursts.map(time => time + pick(edit rng, [0, 0, 500, 1000, 2500, 20_000]))
    length = pick(edit rng, [1000, 3000, 12_000])
    var points = List<Point>(), time = -60_000, offset = 0
    while time < 120_000 {
      size = if felt.any(burst => burst <= time < burst + length) { 2000 } else { 10 }
      points.push(Point { time, value: i32(offset + rng.below(size) - size / 2) })
      time += period
      if rng.below(200) == 0 {
        time += period * pick(edit rng, [1, 2, 30])
        offset = rng.below(100_000)
      }
    }

    site = if index < 3 { index } else { rng.below(4) }
    Stream { name: "s{index}", site: "site{site}", period, points }
  })
}

// Sends the streams in lines of random lengths and in a random order, some of them twice.
fn server_output(streams: [Stream], rules: Rules, edit rng: random.Rng) -> Text {
  var declared = Setup()
  for (name, value) in [
    ("sites", rules.sites),
    ("spread", rules.spread),
    ("short", rules.short),
    ("long", rules.long),
    ("longest", rules.longest),
    ("lead", rules.lead),
    ("tail", rules.tail),
    ("wait", 180_000),
  ] {
    declared.set(name, "{value}")
  }

  declared.set("trigger", "{rules.trigger}")
  declared.set("release", "{rules.release}")
  for stream in streams {
    declared.add_station(stream.name, stream.site, 1000 / stream.period)
  }

  var session = Watch(declared), output = "", sent = List.filled(streams.size, 0)
  longest_line = pick(edit rng, [3, 20, 1000])
  while any i in 0..streams.size { sent[i] < streams[i].points.size } {
    index = rng.below(streams.size)
    stream = streams[index]
    if sent[index] == stream.points.size { continue }

    limit = min(sent[index] + 1 + rng.below(longest_line), stream.points.size)
    start = stream.points[sent[index]].time
    var values = List<i32>()
    for point in stream.points[sent[index]..limit] {
      if point.time == start + values.size * stream.period { values.push(point.value) }
    }

    sent[index] += values.size
    expect session.receive(stream.name, start, values) == 0
    if rng.below(10) == 0 {
      expect session.receive(stream.name, start, values) == values.size
    }

    while session.next_report() is some(due) { output.add(due.lines()) }
  }

  session.finish()
  while session.next_report() is some(due) { output.add(due.lines()) }
  output
}

test "the reports match the model's, byte for byte the same however the input is interleaved" {
  set_time_limit(120s)
  var events = 0, dismissed = 0
  for seed in 0..300 {
    var rng = random.new(u64(seed))
    rules = random_rules(edit rng)
    streams = random_streams(edit rng)
    output = server_output(streams, rules, edit rng)
    expect facts_in(output, streams).sorted() == expected_facts(streams, rules).sorted()
    expect server_output(streams, rules, edit rng) == output

    events += output.count("event ")
    dismissed += output.count("lone ")
  }

  // The sessions have to be lively enough to show something.
  expect events > 200 and dismissed > 200
}

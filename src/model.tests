// Compares a Watch with a slow model of README.md's rules, which sees a whole session at once and
// calls none of the server's code. The sessions are random, with gaps, mixed rates, shared sites
// and bands.
import math { pi, tau }
import random
import ./setup { Setup }
import ./watch { Watch }

data Rules {
  sites: Int,
  spread: Int,
  short: Int,
  long: Int,
  trigger: F64,
  release: F64,
  shortest: Int,
  longest: Int,
  lead: Int,
  tail: Int,
  wait: Int,
  bridge: Int,
}

const default_rules: Rules = Rules {
  sites: 3,
  spread: 10_000,
  short: 1000,
  long: 30_000,
  trigger: 3.0,
  release: 1.5,
  shortest: 0,
  longest: 180_000,
  lead: 10_000,
  tail: 5000,
  wait: 60_000,
  bridge: 10_000,
}

data Point { time: Int, value: i32 }
data Stream { name: Text, site: Text, period: Int, points: List<Point>, band: Corners? = none }
data Line { station: Int, start: Int, values: List<i32> }

// `over` is when its station stopped following it, which is after `end` if a short gap ended it.
data Shake { name: Text, site: Text, onset: Int, end: Int, over: Int }

// A band as it was asked for, in thousandths of a cycle a second.
data Corners { low: Int, high: Int }

// The stretch of time that belongs to one event, and the sites that began it.
data Quake { from: Int, to: Int, agreed_until: Int, sites: List<Text> }

// The lines whose times are believed, and what's said of those that are too far ahead.
fn screen(streams: [Stream], lines: [Line]) -> (List<Line>, List<Text>) {
  var believed = List<Line>()
  var notices = List<Text>()
  var heard = Set<Int>()
  var furthest = Int.min_value()
  for line in lines {
    stream = streams[line.station]
    is_first = heard.add(line.station)
    if is_first or line.values.is_empty() or line.start - 2_592_000_000 <= furthest {
      believed.push(line)
      furthest = max(furthest, line.start + line.values.size * stream.period)
    } else {
      notices.push("ignored {stream.name} {line.start} {line.values.size}")
    }
  }

  (believed, notices)
}

// How far each line's start is behind two separate sites, going by the lines before it.
fn lags(streams: [Stream], lines: [Line]) -> List<Int> {
  var fronts = Map<Text, Int>(), found = List<Int>()
  for line in lines {
    second = fronts.values().sorted().reversed().get(1) else line.start
    found.push(second - line.start)
    edit front = fronts.get_or_insert(streams[line.station].site, line.start)
    front = max(front, line.start)
  }

  found
}

// The streams as they stand after these lines, and what's said of the samples that aren't used.
fn take_in(streams: [Stream], lines: [Line], rules: Rules) -> (List<Stream>, List<Text>) {
  var used = streams.map(stream => Stream { ..stream, points: [] }), notices = List<Text>()
  var latest_start = List.filled(streams.size, Int.min_value())
  for n, lag in lags(streams, lines) {
    line = lines[n]
    edit stream = used[line.station]
    var unused = 0
    for i, value in line.values {
      time = line.start + i * stream.period
      is_late = lag - i * stream.period > rules.wait
      is_passed =
        time < latest_start[line.station] or (stream.points.last() is some(p) and time <= p.time)
      if is_late or is_passed { unused += 1 } else { stream.points.push(Point { time, value }) }
    }

    latest_start[line.station] = max(latest_start[line.station], line.start)
    if unused > 0 { notices.push("ignored {stream.name} {line.start} {unused}") }
  }

  (used, notices)
}

fn is_run_in(stream: Stream, since_resumed: Int) -> Bool {
  stream.band is some(band) and since_resumed * band.low < 3_000_000
}

// One second-order section in the direct form, on a signal that had always been at its first value.
fn biquad(input: [F64], corner: F64, quality: F64, is_high_pass: Bool) -> List<F64> {
  cosine = (tau * corner).cos()
  alpha = (tau * corner).sin() / (2.0 * quality)
  edge = (if is_high_pass { 1.0 + cosine } else { 1.0 - cosine }) / 2.0
  center = if is_high_pass { -2.0 * edge } else { 2.0 * edge }
  var x = [input[0], input[0]] + input
  var y = List.filled(2, if is_high_pass { 0.0 } else { input[0] })
  for n in 2..x.size {
    forward = edge * x[n] + center * x[n - 1] + edge * x[n - 2]
    y.push((forward + 2.0 * cosine * y[n - 1] - (1.0 - alpha) * y[n - 2]) / (1.0 + alpha))
  }

  copy y[2..]
}

// What's left of a run once its run-ins are taken out, each point with its filtered value and how
// much of that may be ringing.
fn filtered(run: [Point], stream: Stream, band: Corners) -> List<(Point, F64, F64)> {
  var stretches = List<List<Point>>()
  for i, point in run {
    if i == 0 or point.time > run[i - 1].time + stream.period { stretches.push([]) }
    stretches[stretches.size - 1].push(point)
  }

  // These are in cycles a sample.
  low = F64(band.low * stream.period) / 1e6
  high = min(F64(band.high * stream.period) / 1e6, 0.4)
  cycle = 3_000_000.ceil_div(band.low * stream.period) / 3
  alpha = min((tau * low).sin(), (tau * high).sin()) * (pi / 8.0).sin()
  radius = ((1.0 - alpha) / (1.0 + alpha)).sqrt()
  stretches.flat_map(points => {
    var signal = points.map(point => F64(point.value))
    for (corner, is_high_pass) in [(low, true), (high, false)] {
      for pole in [1.0, 3.0] {
        signal = biquad(signal, corner, 0.5 / (pole * pi / 8.0).sin(), is_high_pass)
      }
    }

    outputs = List.filled_by(points.size, i => {
      var ringing = 0.0
      for n in 1..=min(cycle, i) { ringing = max(ringing, signal[n].abs() * radius.powi(i - n)) }
      (points[i], signal[i], ringing)
    })

    outputs.filter(((point, _, _)) => not is_run_in(stream, point.time - points[0].time))
  })
}

// Cuts a stream at each long gap: one that's too long to bridge, or that ends too long after the
// last settled sample.
fn bridged_runs(stream: Stream, rules: Rules) -> List<List<Point>> {
  var runs = List<List<Point>>(), settled = List<Int>(), resumed = 0, to_settle = 0
  for i, point in stream.points {
    missing = if i == 0 {
      Int.max_value()
    } else {
      point.time - stream.points[i - 1].time - stream.period
    }

    if missing > 0 {
      is_short = missing <= rules.bridge
        and settled.any(time => time >= point.time - (rules.long + rules.bridge))
      if not is_short { runs.push([]) }
      resumed = point.time
      to_settle = if is_short { 2 * rules.short } else { 0 }
    }

    if not is_run_in(stream, point.time - resumed) {
      if to_settle <= 0 { settled.push(point.time) }
      to_settle -= stream.period
    }

    runs[runs.size - 1].push(point)
  }

  runs
}

type Mood =
  | quiet
  | triggered
  | waiting_frozen(deadline: Int)
  | waiting_unlearned  // for shaking that began while it was learning
  | waiting_strong     // the same, once it has turned out to be strong

fn shakes_in(whole_run: [Point], stream: Stream, rules: Rules) -> List<Shake> {
  heard = stream.band.map(band => filtered(whole_run, stream, band))
  run = heard.map(pairs => pairs.map(pair => pair.0)) else copy whole_run
  if run.is_empty() { return [] }

  // A short gap may have come before anything was heard.
  begins_settled = whole_run.find(run[0]) == (run[0].time - whole_run[0].time) / stream.period
  var shakes = List<Shake>(), mood = Mood.quiet
  var offset = F64(run[0].value), recent = 0.0, background = 0.0, swings = 0
  var first = 0  // the index of the first point since the last gap
  var learning_ends = run[0].time + rules.long
  var calm_backgrounds = List<F64>(), down_points = 0
  var levels = List<F64>()  // recent shaking at each settled point since the shaking began
  var is_following = false  // whether it's in the latest shake, or waiting that out
  for i, point in run {
    if mood is :quiet { is_following = false }
    if is_following { shakes[shakes.size - 1].over = point.time }
    if i > 0 and point.time > run[i - 1].time + stream.period {
      missing_from = run[i - 1].time + stream.period
      if missing_from < learning_ends {
        to_go = learning_ends - missing_from
        settled_to_go = rules.long / 5 - swings * stream.period
        learning_ends = point.time
          + max(to_go, if settled_to_go > 0 { 2 * rules.short + settled_to_go } else { 0 })
      }

      if mood is :triggered {
        mood = :waiting_frozen(shakes[shakes.size - 1].onset + rules.longest)
        down_points = 0
      }

      first = i
      offset = F64(point.value)
      recent = 0.0
    }

    // With no band, the first point has nothing to be measured from.
    age = (i - first + if heard is none { 0 } else { 1 }) * stream.period
    if age == 0 { continue }

    is_settling =
      (first > 0 or not begins_settled) and point.time - run[first].time < 2 * rules.short
    short_share = F64(stream.period) / F64(min(age, rules.short))
    size = (if heard is some(pairs) { pairs[i].1 } else { F64(point.value) - offset }).abs()
    offset += (F64(point.value) - offset) * short_share
    recent += (size - recent) * short_share
    floor = max(background, 1.0)
    ratio = recent / floor

    filled = if is_settling and age < rules.short { F64(age) / F64(rules.short) } else { 1.0 }
    if ratio * filled >= rules.trigger { down_points = 0 }
    if ratio <= rules.release and age > rules.short { down_points += 1 }
    if not is_settling { levels.push(recent) }
    if mood is :quiet and ratio * filled >= rules.trigger {
      levels.clear()
      if point.time < learning_ends {
        mood = :waiting_unlearned
      } else if is_settling {
        mood = :waiting_frozen(point.time + rules.longest)
      } else {
        mood = :triggered
        is_following = true
        shakes.push(Shake {
          name: stream.name,
          site: stream.site,
          onset: point.time,
          end: point.time,
          over: point.time,
        })
      }
    }

    if mood is :quiet and not is_settling and ratio <= rules.release {
      if swings * stream.period >= 5 * rules.short { calm_backgrounds.push(floor) }
    }

    if mood is :waiting_strong and not is_settling and point.time < learning_ends { swings += 1 }
    if mood is :quiet | :waiting_unlearned and (recent > background or not is_settling) {
      if not is_settling { swings += 1 }
      window = if is_settling { rules.long } else { min(swings * stream.period, rules.long) }
      background += (size - background) * (F64(stream.period) / F64(window))
    }

    if mood is :waiting_unlearned
        and calm_backgrounds.last() is some(calm)
        and recent * filled / calm >= rules.trigger * 3.0 {
      mood = :waiting_strong
      background = calm
      down_points = 0
      continue
    }

    deadline = match mood {
      :quiet => continue
      :triggered => shakes[shakes.size - 1].onset + rules.longest
      :waiting_frozen(time) => time
      :waiting_unlearned | :waiting_strong => learning_ends + rules.longest
    }

    is_ringing = heard is some(found) and found[i].2 > max(recent, floor)
    if is_settling or (is_ringing and mood is not :triggered) { continue }
    if ratio <= rules.release {
      is_doubted = mood is :waiting_strong or (mood is :waiting_frozen(_) and age < 6 * rules.short)
      if is_doubted and down_points * stream.period < 5 * rules.short { continue }
      mood = :quiet
    } else if point.time >= deadline {
      mood = :quiet
      fade = 1.0 - F64(stream.period) / (F64(rules.long) / 2.0)
      background = recent
      for since, level in levels.reversed() {
        background = max(background, level * fade.powi(since))
      }
    } else if mood is :triggered {
      shakes[shakes.size - 1].end += stream.period
    }
  }

  // A long gap or the end of the stream came first.
  if is_following and mood is not :quiet {
    shakes[shakes.size - 1].over = whole_run[whole_run.size - 1].time + stream.period
  }

  shakes
}

fn sites_from(start: Int, shakes: [Shake], rules: Rules) -> List<Text> {
  inside = shakes.filter(shake => start <= shake.onset <= start + rules.spread)
  Set.of(inside.map(shake => shake.site)).keys().sorted()
}

// Every line that a session should get, with a line for each sample of a clip, sorted.
fn expected_facts(sent: [Stream], lines: [Line], rules: Rules) -> List<Text> {
  (believed, strays) = screen(sent, lines)
  (streams, notices) = take_in(sent, believed, rules)
  shakes = streams
    .flat_map(stream => bridged_runs(stream, rules).flat_map(run => shakes_in(run, stream, rules)))
    .filter(shake => shake.onset + rules.shortest <= shake.end)
    .sorted_by(shake => shake.onset)
  agreed_starts = shakes
    .map(shake => shake.onset)
    .filter(start => sites_from(start, shakes, rules).size >= rules.sites)

  var facts = List<Text>(), quakes = List<Quake>()
  for shake in shakes {
    about = "{shake.name} {shake.site} {shake.onset} {shake.end}"
    start = agreed_starts.last_where(time => time <= shake.onset <= time + rules.spread) else {
      facts.push("lone {about}")
      continue
    }

    from = shake.onset - rules.lead
    to = shake.over + rules.tail
    if edit quakes.last() is some(quake)
        and (from < quake.to or shake.onset <= quake.agreed_until) {
      quake.to = max(quake.to, to)
      quake.agreed_until = start + rules.spread
    } else {
      sites = sites_from(start, shakes, rules)
      quakes.push(Quake { from, to, agreed_until: start + rules.spread, sites })
    }

    facts.push("onset {quakes.size} {about}")
  }

  for i, quake in quakes {
    facts.push("event {i + 1} {quake.from} {quake.sites.join(" ")}")
    facts.push("done {i + 1} {quake.to}")
    for stream in streams {
      for point in stream.points.filter(each => quake.from <= each.time < quake.to) {
        facts.push("clip {i + 1} {stream.name} {point.time} {point.value}")
      }
    }
  }

  (facts + strays + notices).sorted()
}

fn facts_in(output: Str, streams: [Stream]) -> List<Text> {
  var facts = List<Text>()
  for line in output.lines() {
    words = line.words().list()
    ["clip", number, name, start, ..] = words else {
      facts.push(line)
      continue
    }

    stream = streams.first_where(each => each.name == name) else panic("an unknown station")
    time = start.to_int() else panic("not a time")
    for i, value in words[4..] {
      facts.push("clip {number} {name} {time + i * stream.period} {value}")
    }
  }

  facts.sorted()
}

fn pick<T: Copy>(edit rng: random.Rng, choices: [T]) -> T { choices[rng.below(choices.size)] }

fn random_rules(edit rng: random.Rng) -> Rules {
  long = pick(edit rng, [6000, 15_000])
  Rules {
    sites: pick(edit rng, [2, 3]),
    spread: pick(edit rng, [0, 1000, 2500, 8000, 70_000]),
    short: pick(edit rng, [1000, 1200]),
    long,
    trigger: pick(edit rng, [2.25, 3.0, if long == 6000 { 4.9 } else { 8.0 }]),
    release: pick(edit rng, [1.0, 1.5, 2.0]),
    shortest: 0,
    longest: pick(edit rng, [1, 4000, 180_000]),
    lead: pick(edit rng, [0, 1000, 4300, 65_000]),
    tail: pick(edit rng, [0, 2000, 9100]),
    wait: 180_000,
    bridge: pick(edit rng, [0, 500, 999, 10_000, 30_000]),
  }
}

// These have room for a band at every rate.
fn slower_rules(edit rng: random.Rng) -> Rules {
  Rules { ..random_rules(edit rng), short: pick(edit rng, [1250, 2500]), long: 21_000 }
}

// Most of these are lengths that shaking can have exactly, or a millisecond more.
fn with_shortest(rules: Rules, edit rng: random.Rng) -> Rules {
  shortest = pick(edit rng, [1, 1000, 1001, 2000, 4000, 4001, 6000, 9000])
  longest = if shortest > rules.longest {
    pick(edit rng, [shortest, 180_000])
  } else {
    rules.longest
  }

  Rules { ..rules, shortest, longest }
}

// Three minutes around time 0, in which each station feels most of the same bursts a little apart.
fn random_streams(edit rng: random.Rng) -> List<Stream> {
  bursts = List.filled_by(rng.below(9), _ => rng.below(180) * 1000 - 60_000)
  List.filled_by(3 + rng.below(4), index => {
    period = pick(edit rng, [250, 500, 1000])
    felt = bursts.map(time => time + pick(edit rng, [0, 0, 500, 1000, 2500, 20_000]))
    length = pick(edit rng, [1000, 3000, 12_000])
    gap_odds = pick(edit rng, [200, 200, 200, 20, 4])
    var points = List<Point>(), time = -60_000, offset = 0
    while time < 120_000 {
      size = if felt.any(burst => burst <= time < burst + length) { 2000 } else { 10 }
      points.push(Point { time, value: i32(offset + rng.below(size) - size / 2) })
      time += period
      if rng.below(gap_odds) == 0 {
        time += period * pick(edit rng, [1, 2, 30])
        offset = rng.below(100_000)
      }
    }

    site = if index < 3 { index } else { rng.below(4) }
    Stream { name: "s{index}", site: "site{site}", period, points }
  })
}

// Gives most of the stations a band, if their rates and `short` allow one.
fn with_bands(streams: [Stream], rules: Rules, edit rng: random.Rng) -> List<Stream> {
  streams.map(stream => {
    lows = [200, 300, 400, 500, 750, 800].filter(
      low => low * rules.short >= 500_000 and low * stream.period <= 200_000
    )
    if lows.is_empty() or rng.below(5) == 0 { return stream }
    low = pick(edit rng, lows)
    Stream { ..stream, band: Corners { low, high: low * pick(edit rng, [2, 3, 100]) } }
  })
}

// The words of a `band` line for one station.
fn band_words(name: Str, band: Corners) -> Text {
  "{F64(band.low) / 1000.0} {F64(band.high) / 1000.0} {name}"
}

// Cuts the streams into lines of random lengths, in a random order that keeps each station's own.
fn random_lines(streams: [Stream], edit rng: random.Rng) -> List<Line> {
  var lines = List<Line>(), sent = List.filled(streams.size, 0)
  longest_line = pick(edit rng, [3, 20, 1000])
  while any i in 0..streams.size { sent[i] < streams[i].points.size } {
    station = rng.below(streams.size)
    stream = streams[station]
    if sent[station] == stream.points.size { continue }

    limit = min(sent[station] + 1 + rng.below(longest_line), stream.points.size)
    start = stream.points[sent[station]].time
    var values = List<i32>()
    for point in stream.points[sent[station]..limit] {
      if point.time == start + values.size * stream.period { values.push(point.value) }
    }

    sent[station] += values.size
    lines.push(Line { station, start, values })
  }

  lines
}

// Sends some of the lines twice in a row.
fn with_repeats(lines: [Line], edit rng: random.Rng) -> List<Line> {
  lines.flat_map(line => List.filled(if rng.below(10) == 0 { 2 } else { 1 }, line))
}

// What a bad link makes of the lines. They come roughly in order of time, but a station may stall,
// and a line may be lost, held up, sent again with other values or stamped with a wrong time.
fn with_mishaps(lines: [Line], streams: [Stream], edit rng: random.Rng) -> List<Line> {
  delays = streams.map(_ => pick(edit rng, [0, 0, 0, 0, 1000, 5000, 5250, 30_000]))
  var arrivals = List<(Int, Line)>()
  for line in lines.sorted_by(line => line.start) {
    period = streams[line.station].period
    due = line.start + delays[line.station]
    match rng.below(max(lines.size / 8, 40)) {
      0 => {}
      1 => arrivals.push((due + pick(edit rng, [1000, 5000, 40_000]), line))
      2..=9 => {
        // These values would trigger. They may begin before the line, or run on past it.
        start = line.start + pick(edit rng, [-2, 0, 0, 1]) * period
        values = List.filled_by(line.values.size + rng.below(2), i => i32(i % 2 * 50_000 - 9000))
        arrivals.extend([(due, line), (due + rng.below(2) * 3000, Line { ..line, start, values })])
      }
      10 => {
        start = line.start + pick(edit rng, [-4000, 0, line.values.size * period, 8000])
        arrivals.extend([(due, line), (due, Line { ..line, start, values: [] })])
      }
      11 if rng.below(4) == 0 => {
        start =
          pick(edit rng, [900_000_000_000_000, line.start + 2_592_000_000 + rng.below(3) * 1000])
        arrivals.push((due, Line { ..line, start }))
      }
      else => arrivals.push((due, line))
    }
  }

  arrivals.sorted_by(arrival => arrival.0).map(arrival => arrival.1)
}

fn Rules.named_values(self) -> List<(Text, Text)> {
  [
    ("sites", "{@sites}"),
    ("spread", "{@spread}"),
    ("short", "{@short}"),
    ("long", "{@long}"),
    ("trigger", "{@trigger}"),
    ("release", "{@release}"),
    ("shortest", "{@shortest}"),
    ("longest", "{@longest}"),
    ("lead", "{@lead}"),
    ("tail", "{@tail}"),
    ("wait", "{@wait}"),
    ("bridge", "{@bridge}"),
  ]
}

fn server_output(streams: [Stream], lines: [Line], rules: Rules) -> Text {
  var declared = Setup()
  for (name, value) in rules.named_values() { declared.set(name, value) }
  for stream in streams {
    declared.add_station(stream.name, stream.site, 1000 / stream.period)
    if stream.band is some(band) {
      declared.choose_band(band_words(stream.name, band).words().list())
    }
  }

  var session = Watch(declared), output = ""
  for line in lines {
    name = streams[line.station].name
    ignored = session.receive(name, line.start, line.values)
    if ignored > 0 { output.add("ignored {name} {line.start} {ignored}\n") }
    while session.next_report() is some(due) { output.add(due.lines()) }
  }

  session.finish()
  while session.next_report() is some(due) { output.add(due.lines()) }
  output
}

// A random session with mishaps, as a client would write it.
pub type Session { streams: List<Stream>, lines: List<Line>, rules: Rules, pub input: Text }

// If it `uses_defaults`, it sets nothing, and is judged by the defaults in README.md.
pub fn Session.new(seed: Int, uses_defaults: Bool, has_bands: Bool, has_shortest: Bool) -> Session {
  var rng = random.new(u64(seed)), input = ""
  var rules = if uses_defaults {
    default_rules
  } else {
    Rules { ..random_rules(edit rng), wait: pick(edit rng, [1000, 29_000]) }
  }

  if has_shortest { rules = with_shortest(rules, edit rng) }
  var streams = random_streams(edit rng)
  if has_bands { streams = with_bands(streams, rules, edit rng) }
  lines = with_mishaps(random_lines(streams, edit rng), streams, edit rng)
  if not uses_defaults {
    for (name, value) in rules.named_values() { input.add("set {name} {value}\n") }
  }

  for stream in streams {
    input.add("station {stream.name} {stream.site} {1000 / stream.period}\n")
    if stream.band is some(band) { input.add("band {band_words(stream.name, band)}\n") }
  }

  input.add("start\n")
  for line in lines {
    values = line.values.map(value => " {value}").join("")
    input.add("data {streams[line.station].name} {line.start}{values}")
    input.add(pick(edit rng, ["\n", "\n", "\r\n", "\n\n"]))
  }

  input.add("end\n")
  Session { streams, lines, rules, input }
}

pub fn Session.expect_reply(self, reply: Str) {
  facts = expected_facts(@streams, @lines, @rules)
  events = facts.count(fact => fact.starts_with("event "))
  dismissed = facts.count(fact => fact.starts_with("lone "))
  reports = reply.strip_prefix("ready\n")?.strip_suffix("end {events} {dismissed}\n")
  expect reports is some(text) and facts_in(text, @streams) == facts
}

fn without_notices(output: Str) -> List<Str> {
  output.lines().filter(line => not line.starts_with("ignored "))
}

// What some sessions reported in all. They have to be lively enough to show something.
data Tally { events: Int = 0, dismissed: Int = 0, banded_triggers: Int = 0 }

// Checks the streams against the model, and that a second way of splitting and ordering their lines
// gets the same reports, byte for byte.
fn check_interleaving(streams: [Stream], rules: Rules, edit rng: random.Rng, edit tally: Tally) {
  lines = with_repeats(random_lines(streams, edit rng), edit rng)
  expect take_in(streams, lines, rules).0 == streams

  output = server_output(streams, lines, rules)
  expect facts_in(output, streams) == expected_facts(streams, lines, rules)
  expect server_output(streams, random_lines(streams, edit rng), rules).lines()
    == without_notices(output)

  tally.events += output.count("event ")
  tally.dismissed += output.count("lone ")
  for stream in streams.filter(each => each.band is not none) {
    tally.banded_triggers += output.count(" {stream.name} {stream.site} ")
  }
}

test "the reports match the model's, byte for byte the same however the input is interleaved" {
  set_time_limit(120s)
  var tally = Tally {}
  for seed in 0..300 {
    var rng = random.new(u64(seed))
    rules = random_rules(edit rng)
    streams = random_streams(edit rng)
    check_interleaving(streams, rules, edit rng, edit tally)
  }

  expect tally.events > 200 and tally.dismissed > 200
}

test "with bands too, the reports match the model's however the input is interleaved" {
  set_time_limit(120s)
  var tally = Tally {}
  for seed in 0..300 {
    var rng = random.new(u64(4000 + seed))
    rules = if seed % 3 == 0 { random_rules(edit rng) } else { slower_rules(edit rng) }
    streams = with_bands(random_streams(edit rng), rules, edit rng)
    check_interleaving(streams, rules, edit rng, edit tally)
  }

  expect tally.events > 50 and tally.banded_triggers > 300
}

test "with cracks left out, the reports match the model's however the input is interleaved" {
  set_time_limit(120s)
  var tally = Tally {}
  for seed in 0..300 {
    var rng = random.new(u64(6000 + seed))
    usual = if seed % 2 == 0 { random_rules(edit rng) } else { slower_rules(edit rng) }
    rules = with_shortest(usual, edit rng)
    var streams = random_streams(edit rng)
    if seed % 4 == 1 { streams = with_bands(streams, rules, edit rng) }
    check_interleaving(streams, rules, edit rng, edit tally)
  }

  expect tally.events > 100 and tally.dismissed > 200
}

// A station's triggers, whether they're onsets or lone.
fn triggers_of(stream: Stream, output: Str) -> List<Str> {
  output.lines().filter_map(line => line.cut_text(" {stream.name} {stream.site} ").1)
}

// This compares the server with itself, and with what was sent.
test "a band changes no other station's triggers, and no sample in a clip" {
  set_time_limit(120s)
  var changed = 0
  for seed in 0..100 {
    var rng = random.new(u64(5000 + seed))
    rules = slower_rules(edit rng)
    plain = random_streams(edit rng)
    streams = with_bands(plain, rules, edit rng)
    lines = random_lines(streams, edit rng)
    before = server_output(plain, lines, rules)
    after = server_output(streams, lines, rules)
    clipped = facts_in(after, streams)
      .filter(fact => fact.starts_with("clip "))
      .map(fact => fact.words().list()[2..].join(" "))
    sent = Set.of(streams.flat_map(stream => {
      stream.points.map(point => "{stream.name} {point.time} {point.value}")
    }))

    expect Set.of(clipped).size == clipped.size and clipped.all(sample => sent.has(sample))
    for stream in streams {
      if triggers_of(stream, after) == triggers_of(stream, before) { continue }
      expect stream.band is not none
      changed += 1
    }
  }

  expect changed > 100
}

// `times` is a trigger's onset and end, as they're reported.
fn length_of(times: Str) -> Int {
  [onset, end] = times.words().filter_map(word => word.to_int()) else panic("not two times")
  end - onset
}

// This compares the server with itself, on links that lose and delay lines.
test "`shortest` takes away just the briefer triggers, and moves no other" {
  set_time_limit(120s)
  var dropped = 0, kept = 0, edges = 0
  for seed in 0..200 {
    var rng = random.new(u64(7000 + seed))
    usual = if seed % 2 == 0 { random_rules(edit rng) } else { slower_rules(edit rng) }
    rules = Rules { ..with_shortest(usual, edit rng), wait: pick(edit rng, [1000, 29_000]) }
    var streams = random_streams(edit rng)
    if seed % 4 == 1 { streams = with_bands(streams, rules, edit rng) }
    lines = with_mishaps(random_lines(streams, edit rng), streams, edit rng)
    before = server_output(streams, lines, Rules { ..rules, shortest: 0 })
    after = server_output(streams, lines, rules)
    for stream in streams {
      all = triggers_of(stream, before)
      left = triggers_of(stream, after)
      expect left == all.filter(times => length_of(times) >= rules.shortest)

      dropped += all.size - left.size
      kept += left.size
      edges += left.count(times => length_of(times) == rules.shortest)
    }
  }

  expect dropped > 200 and kept > 200 and edges > 20
}

test "a station that's exactly `wait` behind changes nothing, and one that's further is told" {
  set_time_limit(120s)
  var edges = 0
  for seed in 0..100 {
    var rng = random.new(u64(1000 + seed))
    rules = random_rules(edit rng)
    streams = random_streams(edit rng)
    lines = random_lines(streams, edit rng)
    in_order = lines.sorted_by(line => line.start)
    output = server_output(streams, in_order, Rules { ..rules, wait: 0 })
    expect facts_in(output, streams) == expected_facts(streams, in_order, rules)

    wait = max(lags(streams, lines).max() else 0, 0)
    expect server_output(streams, lines, Rules { ..rules, wait }) == output
    if wait == 0 { continue }

    too_short = Rules { ..rules, wait: wait - 1 }
    late_output = server_output(streams, lines, too_short)
    expect late_output.contains("ignored ")
    expect facts_in(late_output, streams) == expected_facts(streams, lines, too_short)
    edges += 1
  }

  expect edges > 80
}

test "late, lost and conflicting lines are used or ignored just as the model says" {
  set_time_limit(120s)
  var events = 0, dismissed = 0, late = 0, repeated = 0
  for seed in 0..200 {
    var rng = random.new(u64(2000 + seed))
    rules = Rules { ..random_rules(edit rng), wait: pick(edit rng, [0, 1000, 4999, 5000, 29_000]) }
    streams = random_streams(edit rng)
    lines = with_mishaps(random_lines(streams, edit rng), streams, edit rng)
    output = server_output(streams, lines, rules)
    expect facts_in(output, streams) == expected_facts(streams, lines, rules)

    events += output.count("event ")
    dismissed += output.count("lone ")
    believed = screen(streams, lines).0
    late += lags(streams, believed).count(lag => lag > rules.wait)
    repeated += take_in(streams, believed, Rules { ..rules, wait: 1 << 60 }).1.size
  }

  expect events > 100 and dismissed > 100 and late > 1000 and repeated > 1000
}

// This needs no model, since it compares the server with itself.
test "lines from a clock that's over 30 days ahead change no other answer" {
  set_time_limit(120s)
  for seed in 0..100 {
    var rng = random.new(u64(3000 + seed))
    rules = Rules { ..random_rules(edit rng), wait: pick(edit rng, [0, 5000, 180_000]) }
    streams = random_streams(edit rng)
    lines = random_lines(streams, edit rng).sorted_by(line => line.start)

    // Any station may repeat a line under a wrong time, now and then or every time.
    odds = streams.map(_ => pick(edit rng, [1, 10, 100]))
    var mixed = List<Line>(), notices = List<Text>()
    for line in lines {
      mixed.push(line)
      if rng.below(odds[line.station]) > 0 { continue }

      start = line.start + pick(edit rng, [31, 7000, 10_000_000]) * 86_400_000
      mixed.push(Line { ..line, start })
      notices.push("ignored {streams[line.station].name} {start} {line.values.size}")
    }

    output = server_output(streams, mixed, rules)
    expect without_notices(output) == server_output(streams, lines, rules).lines()
    expect output.lines().filter(line => line.starts_with("ignored ")).join("\n")
      == notices.join("\n")
  }
}

// A tick is a count of samples. Onsets and other times are in milliseconds, unless their names or
// comments say otherwise.
import math { tau }
import random
import ./sample { end_of_time }

// Ten samples a second, with a short window of 1 s and a long one of 10 s.
const settings: Settings = Settings { long: 10_000, longest: 60_000 }

// Feeds the detector a whole stream, and returns all its triggers. `value_at` gives the value at
// each tick from `first` until just before `end`, or none if that sample is missing.
fn find_triggers(
  take detector: Detector,
  end: Int,
  value_at: fn(Int) -> Int?,
  first: Int = 0,
) -> List<Trigger> {
  var found = List<Trigger>()
  for tick in first..end {
    value = value_at(tick) else continue
    sample = Sample { time: tick * detector.period, value: i32(value) }
    if detector.feed(sample) is some(ended) { found.push(ended) }
  }

  if detector.interrupt(end_of_time) is some(ended) { found.push(ended) }
  found
}

fn onsets_of(triggers: [Trigger]) -> List<Int> { triggers.map(trigger => trigger.onset) }

// A stretch of signal that swings by `size` around `offset`. Its times are in seconds.
data Stretch { from: Int, to: Int, size: Int, offset: Int = 0 }

// With a band, each stretch shakes at 2.5 cycles a second. Otherwise it swings at every sample.
fn triggers_in(
  stretches: [Stretch],
  chosen: Settings = settings,
  band: Band? = none,
) -> List<Trigger> {
  half_cycle = if band is none { 1 } else { 2 }
  ticks = 10 * (stretches.last() else panic("there's a stretch")).to
  find_triggers(Detector(chosen, 100, band), ticks, tick => {
    stretch = try stretches.first_where(each => each.from <= tick / 10 < each.to)
    stretch.offset + if tick / half_cycle % 2 == 0 { stretch.size } else { -stretch.size }
  })
}

fn shaking(from: Int, to: Int, size: Int, offset: Int = 0) -> Stretch {
  Stretch { from, to, size, offset }
}

test "a burst triggers at its first sample, whatever the sensor's offset" {
  offset = each(0, 2_000_000_000, -2_000_000_000)
  found = triggers_in([
    shaking(0, 20, 10, offset),
    shaking(20, 23, 1000, offset),
    shaking(23, 60, 10, offset),
  ])

  // The short average needs 50 samples to fall from 96 times the background to 1.5.
  expect found == [Trigger { onset: 20_000, end: 27_900 }]
}

test "a trigger begins at the ratio that was set" {
  // The background rises too, so these peak at about 2.2 and 4 times it.
  weak = [shaking(0, 20, 10), shaking(20, 30, 30)]
  strong = [shaking(0, 20, 10), shaking(20, 30, 100)]
  expect triggers_in(weak) == []
  expect triggers_in(weak, Settings { ..settings, trigger: 1.8 }).size == 1
  expect triggers_in(strong).size == 1
  expect triggers_in(strong, Settings { ..settings, trigger: 5.0 }) == []
}

test "a trigger ends at the ratio that was set" {
  // The short average's excess over the background falls by a tenth with each sample.
  (release, end) = each((2.5, 26_900), (1.5, 27_900), (1.2, 28_800))
  burst = [shaking(0, 20, 10), shaking(20, 23, 1000), shaking(23, 60, 10)]
  expect triggers_in(burst, Settings { ..settings, release }) == [Trigger { onset: 20_000, end }]
}

test "a ratio that's exactly at a threshold begins a trigger, or ends it" {
  // With a short window of one sample, recent shaking is just the latest step.
  chosen = Settings { short: 100, long: 500, trigger: 4.0, release: 2.0 }
  values = [0, 0, 0, 0, 0, 4, 7, 9, 9]
  found = find_triggers(Detector(chosen, 100), values.size, tick => values[tick])
  expect found == [Trigger { onset: 500, end: 700 }]
}

test "shaking is judged against the station's own background" {
  expect triggers_in([shaking(0, 20, 1000), shaking(20, 30, 2000)]) == []
  expect triggers_in([shaking(0, 20, 10), shaking(20, 30, 100)]).size == 1
}

test "wind that rises slowly doesn't trigger" {
  expect triggers_in(List.filled_by(200, i => shaking(i * 5, i * 5 + 5, 10 + i * 5))) == []
}

test "one count on a flat signal doesn't trigger" {
  expect triggers_in([shaking(0, 20, 0), shaking(20, 30, 1)]) == []
}

test "a trigger outlasts the long window, since the background is frozen" {
  [found] = triggers_in([shaking(0, 20, 10), shaking(20, 70, 100), shaking(70, 90, 10)])
    else panic("expected one trigger")
  expect 70_000 < found.end < 73_000
}

test "a lasting rise becomes the background, and a quake on top of it still triggers" {
  found = triggers_in([shaking(0, 20, 10), shaking(20, 85, 1000), shaking(85, 86, 100_000)])
  expect found == [Trigger { onset: 20_000, end: 80_000 }, Trigger { onset: 85_000, end: 86_000 }]
}

test "a gap ends a trigger at the first missing sample" {
  (chosen, waited) = each((Settings { ..settings, bridge: 0 }, 0), (settings, 38_000))
  found = triggers_in([shaking(0, 20, 10), shaking(20, 22, 1000), shaking(23, 60, 1000)], chosen)
  expect found == [Trigger { onset: 20_000, end: 22_000, waited }]
}

test "shaking that a gap cuts short is a crack unless it has lasted `shortest`, and is waited out" {
  signal = [shaking(0, 20, 10), shaking(20, 22, 1000), shaking(23, 60, 1000)]
  (chosen, waited) = each((Settings { ..settings, bridge: 0 }, 0), (settings, 38_000))
  expect triggers_in(signal, Settings { ..chosen, shortest: 2000 })
    == [Trigger { onset: 20_000, end: 22_000, waited }]
  expect triggers_in(signal, Settings { ..chosen, shortest: 2001 }) == []
}

test "a crack freezes the background, so it doesn't hide a weak quake that follows" {
  signal = [shaking(0, 20, 10), shaking(20, 21, 1000), shaking(21, 30, 10), shaking(30, 50, 100)]
  [crack, quake] = triggers_in(signal) else panic("expected two triggers")
  expect crack.end - crack.onset < 10_000
  expect triggers_in(signal, Settings { ..settings, shortest: 10_000 }) == [quake]
}

test "a station triggers again once it has learned its background after a gap" {
  chosen = Settings { ..settings, bridge: each(0, 10_000) }
  found = triggers_in([shaking(0, 20, 10), shaking(21, 31, 10), shaking(31, 32, 1000)], chosen)
  expect found == [Trigger { onset: 31_000, end: 32_000 }]
}

test "a gap is short if exactly `bridge` is missing, and long if any more is" {
  signal = [shaking(0, 20, 10), shaking(23, 25, 10), shaking(25, 26, 1000)]
  expect triggers_in(signal, Settings { ..settings, bridge: 3000 })
    == [Trigger { onset: 25_000, end: 26_000 }]
  expect triggers_in(signal, Settings { ..settings, bridge: 2999 }) == []
}

test "learning goes on after a short gap, whose time doesn't count" {
  (arrival, count) = each((14, 0), (15, 1))
  signal = [shaking(0, 4, 10), shaking(9, arrival, 10), shaking(arrival, 20, 1000)]
  expect triggers_in(signal).size == count
}

test "learning needs a fifth of `long` in which the station had settled" {
  // By 21 s it has had 10 s of signal, of which 0.9 s were settled. It needs 1.9 s.
  // `bridge` is wide enough that nothing expires meanwhile.
  (arrival, count) = each((23, 0), (24, 1))
  flapping = List.filled_by(10, i => shaking(i * 2, i * 2 + 1, 10))
  chosen = Settings { ..settings, long: 9500, bridge: 11_000 }
  signal = flapping + [shaking(21, arrival, 10), shaking(arrival, 30, 1000)]
  expect triggers_in(signal, chosen).size == count
}

test "the background stays frozen while shaking is waited out" {
  // A train begins before the gap, in it or while the station settles. Had it raised the
  // background, the weaker shaking that follows would be missed.
  arrival = each(18, 20, 22)
  train = if arrival < 20 {
    [shaking(0, arrival, 10), shaking(arrival, 20, 1000), shaking(21, 40, 1000)]
  } else {
    [shaking(0, 20, 10), shaking(21, arrival, 10), shaking(max(arrival, 21), 40, 1000)]
  }

  found = triggers_in(train + [shaking(40, 46, 10), shaking(46, 47, 300)])
  expect onsets_of(found) == if arrival < 20 { [18_000, 46_000] } else { [46_000] }
}

test "soon after a gap, a wait ends only once its shaking has been down for five times `short`" {
  // Only the second half of the settling counts, and another gap doesn't start the count over.
  train: List<Stretch> = [shaking(0, 20, 10), shaking(20, 22, 1000)]
  (before, over) = each((train, 29), (train + [shaking(23, 26, 10)], 31))
  resumed = before[before.size - 1].to + 1
  for quake in [over, over + 1] {
    found = triggers_in(before + [shaking(resumed, quake, 10), shaking(quake, quake + 1, 1000)])
    expect found.any(trigger => trigger.onset / 1000 == quake) == (quake > over)
  }
}

test "a wait ends `longest` after its shaking began, or else once the station has settled" {
  // The shaking begins at 20 s, and becomes the background at the first sample of second `over`.
  (resumed, over) = each((70, 80), (78, 80), (79, 81), (82, 84))
  for quake in [over, over + 1] {
    found = triggers_in([
      shaking(0, 20, 10),
      shaking(20, resumed - 5, 1000),
      shaking(resumed, quake, 1000),
      shaking(quake, quake + 1, 1_000_000),
    ])

    expect onsets_of(found[1..]).has(quake * 1000) == (quake > over)
  }
}

test "shaking that began while learning is waited out until `longest` after the learning" {
  // With 2 s missing, the learning ends at 12 s. The later gap doesn't put the limit off.
  (quake, is_found) = each((17, false), (18, true))
  signal = [
    shaking(0, 4, 10),
    shaking(6, 11, 10),
    shaking(11, 13, 1000),
    shaking(14, quake, 3000),
    shaking(quake, quake + 1, 1_000_000),
  ]

  found = triggers_in(signal, Settings { ..settings, longest: 5000 })
  expect onsets_of(found).has(quake * 1000) == is_found
}

test "strong shaking in the learning is over once it has been down for five times `short`" {
  // It's down to `release` from 13.9 s. Had it been learned, this quake would be too weak.
  (quake, is_found) = each((18, false), (19, true))
  signal = [shaking(0, 6, 10), shaking(6, 9, 1000), shaking(9, quake, 10), shaking(quake, 20, 200)]
  expect triggers_in(signal).any(trigger => trigger.onset / 1000 == quake) == is_found
}

test "shaking in the learning is learned if it's under three times `trigger`, or comes too early" {
  (arrival, size, is_learned) =
    each((6, 85, true), (6, 95, false), (5, 1000, true), (6, 1000, false))
  signal = [shaking(0, arrival, 10), shaking(arrival, 20, size), shaking(20, 21, 100_000)]
  expect triggers_in(signal)
    == if is_learned { [Trigger { onset: 20_000, end: 21_000 }] } else { [] }
}

test "a signal that resumes at any level doesn't trigger" (size: u16, offset: i16, gap: u8) {
  resumed = 21 + Int(gap)
  expect triggers_in([shaking(0, 20, 2), shaking(resumed, resumed + 30, size, offset)]) == []
}

test "an hour of random noise doesn't trigger with the usual settings" {
  var rng = random.new(1)
  found = find_triggers(Detector(Settings {}, 10), 360_000, _ => {
    5000 + rng.below(100) + rng.below(100)
  })

  expect found == []
}

// Shaking of this size, with noise, from tick `from` until just before `to`.
data Burst { from: Int, to: Int, size: Int }

fn swing_at(tick: Int, bursts: [Burst], edit rng: random.Rng) -> Int {
  size = bursts.filter(burst => burst.from <= tick < burst.to).sum(burst => burst.size) + 10
  (size - rng.below(size / 2)) * if tick % 2 == 0 { 1 } else { -1 }
}

// This goes by when the shaking really began, and not by the averages.
test "sharp shaking is timed at its arrival, or missed if the station was still learning" {
  set_time_limit(120s)
  for seed in 0..2000 {
    var rng = random.new(u64(seed))
    long = [100, 300][rng.below(2)]
    longest = [50, 600][rng.below(2)]
    (trigger, release) = [(3.0, 1.5), (2.0, 1.0), (4.0, 2.0)][rng.below(3)]
    chosen = Settings { long: long * 100, longest: longest * 100, trigger, release, bridge: 99 }

    // A crack, a train or a storm, and later a quake that's far stronger.
    arrival = if rng.below(4) == 0 { long - 2 + rng.below(4) } else { rng.below(2 * long) }
    quake = 2 * long + longest + 50
    bursts = [
      Burst { from: arrival, to: arrival + [1, 30, 2000][rng.below(3)], size: 2000 },
      Burst { from: quake, to: quake + 20, size: 1_000_000 },
    ]

    // The signal starts at tick 0, or else resumes there after a gap of 100 ms.
    first = if rng.below(2) == 0 { -400 } else { 0 }
    end = max(bursts[0].to, bursts[1].to)
    found = find_triggers(Detector(chosen, 100), end, tick => {
      if tick == -1 { none } else { swing_at(tick, bursts, edit rng) }
    }, first)

    expect onsets_of(found)
      == bursts.map(burst => burst.from).filter(tick => tick >= long).map(tick => tick * 100)
  }
}

// What a lossy link delivers without a break, from tick `from` until just before `to`.
data Run { from: Int, to: Int, offset: Int }

// Runs of up to 20 s, with up to 10 s missing between them. Each has an offset of its own.
fn lossy_runs(count: Int, edit rng: random.Rng) -> List<Run> {
  var runs = List<Run>(), from = 0
  for _ in 0..count {
    to = from + [1, 10, 21, 40, 100, 200][rng.below(6)]
    runs.push(Run { from, to, offset: rng.below(2_000_000_000) - 1_000_000_000 })
    from = to + [1, 1, 10, 100][rng.below(4)]
  }

  runs
}

// When the learning ends that the run at `index` belongs to. It starts over at each run that begins
// more than `long` and the 100 ticks of `bridge` after the last settled sample.
fn learning_end(runs: [Run], index: Int, long: Int) -> Int {
  var first = 0, last_settled = runs[0].to - 1
  for i in 1..=index {
    if runs[i].from - last_settled > long + 100 { first = i }
    if first == i or runs[i].to - runs[i].from > 20 { last_settled = runs[i].to - 1 }
  }

  var left = long
  for run in runs[first..] {
    if left < run.to - run.from { return run.from + left }
    left -= run.to - run.from
  }

  panic("the link is up for long enough")
}

// This too goes by when the shaking really began, and by which samples were sent.
test "on a lossy link, shaking gets its true onset once, unless it came too soon after a gap" {
  set_time_limit(120s)
  var timed = 0, missed = 0
  for seed in 0..1000 {
    var rng = random.new(u64(seed))
    long = [100, 300][rng.below(2)]
    longest = [50, 600][rng.below(2)]
    runs = lossy_runs(70, edit rng)
    learned_at = learning_end(runs, 0, long)

    // A crack, a train or a storm, which often comes just as the station has learned or settled.
    arrival = match rng.below(4) {
      0 => learned_at - 1 + rng.below(3)
      1 => runs[rng.below(20)].from + 19 + rng.below(3)
      else => rng.below(2 * learned_at)
    }

    // A far stronger quake comes once that's over, or has become the background. A station can only
    // see shaking from the second sample of a run, and may need 6 s of one to tell that it's over.
    length = [1, 30, 100_000][rng.below(3)]
    delay = if length == 100_000 { 21 } else { 61 }
    seen_in = runs.find_where(run => run.to > max(arrival, run.from + 1)) else panic("it's seen")
    over_at = max(max(arrival, runs[seen_in].from + 1), learning_end(runs, seen_in, long)) + longest
    last = runs.first_where(run => run.from > over_at and run.to - run.from > delay)
      else panic("the link is up for long enough")
    bursts = [
      Burst { from: arrival, to: arrival + length, size: 2000 },
      Burst { from: last.from + delay, to: last.to, size: 1_000_000 },
    ]

    chosen = Settings { long: long * 100, longest: longest * 100 }
    found = find_triggers(Detector(chosen, 100), last.to, tick => {
      run = try runs.first_where(each => each.from <= tick < each.to)
      run.offset + swing_at(tick, bursts, edit rng)
    })

    heard = bursts.filter(burst => {
      runs.find_where(run => run.from + 20 <= burst.from < run.to) is some(index)
        and burst.from >= learning_end(runs, index, long)
    })

    expect onsets_of(found) == heard.map(burst => burst.from * 100)
    if heard.size == 2 { timed += 1 } else { missed += 1 }
  }

  expect timed > 200 and missed > 200
}

// Whether a station with the default settings finds no trigger.
fn is_quiet(period: Period, ticks: Int, value_at: fn(Int) -> Int?) -> Bool {
  find_triggers(Detector(Settings {}, period), ticks, value_at).is_empty()
}

test "ocean swell doesn't trigger once a link stops losing every other second" {
  from = each(0, 400)
  swell = List.filled_by(
    4000,
    tick => (1000.0 * (F64(tick) * tau / 70.0).sin()).to_int_clamped(-1000, 1000),
  )
  expect is_quiet(100, 4000, tick => swell[tick])
  expect is_quiet(100, 4000, tick => {
    if from <= tick < 3000 and tick / 10 % 2 == 1 { none } else { swell[tick] }
  })
}

test "a background isn't learned from samples that each stand alone" {
  expect is_quiet(1000, 120, tick => tick / 2 % 2 * 100)
  expect is_quiet(1000, 120, tick => {
    if tick < 70 and tick % 2 == 1 { none } else { tick / 2 % 2 * 100 }
  })
}

test "a signal that doesn't trigger when it's whole doesn't trigger with gaps" {
  set_time_limit(120s)
  for seed in 0..1000 {
    var rng = random.new(u64(seed))

    // Swell of 3 to 20 s, or else wind that slowly rises or falls, each with a little of the other.
    (swell, wind) = [(1000.0, 10.0), (1000.0, 200.0), (10.0, 1000.0)][rng.below(3)]
    cycle = F64(30 + rng.below(170))
    growth = if wind > swell { F64(rng.below(3) - 1) / 1500.0 } else { 0.0 }
    whole = List.filled_by(3000, tick => {
      value = swell * (F64(tick) * tau / cycle).sin()
        + wind * (growth * F64(tick)).exp() * (rng.float() - 0.5)
      value.to_int() else panic("it's finite")
    })

    // For a while the link goes up and down in a steady pattern, with a new offset each time.
    from = [0, 100, 400][rng.below(3)]
    to = from + 1 + rng.below(2000)
    up = [1, 2, 5, 10, 19, 25, 50][rng.below(7)]
    round = up + [1, 10, 100, 101][rng.below(4)]
    expect is_quiet(100, whole.size, tick => whole[tick])
    expect is_quiet(100, whole.size, tick => {
      if from <= tick < to and (tick - from) % round >= up { return none }
      whole[tick] + (tick.clamp(from, to - 1) - from) / round * 7919 % 100 * 10_000
    })
  }
}

test "gusty wind that rises while one second in ten arrives doesn't trigger afterward" {
  for seed in 0..100 {
    var rng = random.new(u64(seed)), gust = 1.0
    whole = List.filled_by(3000, tick => {
      if tick % 20 == 0 { gust = 0.7 + 0.6 * rng.float() }
      rise = 1.0 + 2.5 * F64((tick - 600).clamp(0, 1500)) / 1500.0
      (1000.0 * rise * gust * (rng.float() - 0.5)).to_int() else panic("it's finite")
    })

    expect is_quiet(100, whole.size, tick => whole[tick])
    expect is_quiet(100, whole.size, tick => {
      if 600 <= tick < 2100 and tick % 100 >= 10 { none } else { whole[tick] }
    })
  }
}

// Its run-in is 3 s.
const one_to_four: Band = Band { low: 1.0, high: 4.0 }

// The first second at which a spike would trigger, if quiet signal follows these stretches.
fn first_second_heard(before: [Stretch], resumed: Int, chosen: Settings = settings) -> Int {
  var second = resumed
  loop {
    after = [shaking(resumed, second, 10), shaking(second, second + 1, 100_000)]
    found = triggers_in(before + after, chosen, one_to_four)
    if onsets_of(found) == [second * 1000] { return second }
    second += 1
  }
}

test "the learning or the settling begins after the run-in" {
  expect first_second_heard([], 0) == 0 + 3 + 10
  expect first_second_heard([shaking(0, 20, 10)], 30) == 30 + 3 + 2
  expect first_second_heard([shaking(0, 20, 10)], 31) == 31 + 3 + 10
}

test "a run-in doesn't count toward `long`, even if a gap cuts it short" {
  // It has learned for 4 s when the first gap comes.
  expect first_second_heard([shaking(0, 7, 10)], 8) == 8 + 3 + 6
  expect first_second_heard([shaking(0, 7, 10), shaking(8, each(9, 11), 10)], 12) == 12 + 3 + 6
  expect first_second_heard([shaking(0, 7, 10), shaking(8, 12, 10)], 13) == 13 + 3 + 5
}

test "a run-in isn't missing time, but isn't settled signal either" {
  chosen = Settings { ..settings, bridge: 1000 }
  expect first_second_heard([shaking(0, 20, 10), shaking(21, 23, 10)], 24, chosen) == 24 + 3 + 2

  // The last settled sample is at 19.9 s, so the background expires after 30.9 s.
  flapping = [shaking(0, 20, 10), shaking(21, 25, 10), shaking(26, 29, 10)]
  expect first_second_heard(flapping, 30, chosen) == 30 + 3 + 2
  expect first_second_heard(flapping + [shaking(29, 30, 10)], 31, chosen) == 31 + 3 + 10
}

test "a spike early in the run-in doesn't start a wait" {
  // As shaking, it would take 6 s to fall to `release`.
  before = [shaking(0, 20, 10), shaking(21, 22, 1000)]
  expect first_second_heard(before, 22) == 21 + 3 + 2
}

test "shaking that goes on through a run-in gets no second onset, even if `longest` passes in it" {
  chosen = Settings { ..settings, longest: each(5000, 60_000) }
  signal = [shaking(0, 20, 10), shaking(20, 22, 1000), shaking(23, 60, 1000, 5_000_000)]
  expect triggers_in(signal, chosen, one_to_four).size == 1
}

// Bands with their periods: wide and narrow, and at the limits that `short` and the rate set.
const awkward_bands: List<(Band, Period)> = [
  (Band { low: 2.0, high: 8.0 }, 25),
  (Band { low: 0.5, high: 8.0 }, 25),
  (Band { low: 0.5, high: 1.0 }, 100),
  (Band { low: 2.0, high: 4.0 }, 100),
  (Band { low: 0.8, high: 1.6 }, 250),
]

// Four minutes of a steady tone in the band, which is `rise` times as strong from 60 s on. Swell
// and hum lie far outside the band, but may be millions of times as strong, and so ring past the
// run-in.
fn tone_in_swell(band: Band, period: Period, rise: F64, edit rng: random.Rng) -> List<Int> {
  waves = [
    (50.0, band.low + (band.high - band.low) * rng.float()),
    (F64(10.pow(rng.below(9))), band.low / (100.0 + 100.0 * rng.float())),
    (F64(10.pow(rng.below(9))), (499.0 + rng.float()) / F64(period)),
  ]

  phases = waves.map(_ => tau * rng.float())
  List.filled_by(240_000 / period, tick => {
    var value = 0.0
    for i, (size, frequency) in waves {
      strength = if i == 0 and tick * period >= 60_000 { size * rise } else { size }
      value += strength * (phases[i] + tau * frequency * F64(tick * period) / 1000.0).sin()
    }

    value.round().to_int() else panic("it's finite")
  })
}

// From `from` until 180 s the link goes up and down at random, with a new offset each time.
fn onsets_on_bad_link(
  values: [Int],
  band: Band,
  period: Period,
  from: Int,
  edit rng: random.Rng,
) -> List<Int> {
  var resumed = 0, next_gap = from, offset = 0
  found = find_triggers(Detector(Settings {}, period, band), values.size, tick => {
    if tick * period < resumed { return none }

    value = values[tick] + offset
    next = (tick + 1) * period
    if next_gap <= next < 180_000 {
      resumed = next + [Int(period), period, 1000, 10_000, 11_000][rng.below(5)]
      next_gap = resumed + rng.below([2000, 10_000, 60_000][rng.below(3)])
      offset = rng.below(2_000_000_000) - 1_000_000_000
    }

    value
  })

  onsets_of(found)
}

test "starting the filter makes no trigger, whatever offset, swell or hum it resumes in" {
  set_time_limit(120s)
  for seed in 0..1000 {
    var rng = random.new(u64(seed))
    (band, period) = awkward_bands[seed % awkward_bands.size]
    values = tone_in_swell(band, period, 1.0, edit rng)
    expect onsets_on_bad_link(values, band, period, rng.below(60_000), edit rng) == []
  }
}

test "starting the filter gives steady shaking no second onset" {
  set_time_limit(120s)
  var heard = 0
  for seed in 0..1000 {
    var rng = random.new(u64(seed))
    (band, period) = awkward_bands[seed % awkward_bands.size]
    values = tone_in_swell(band, period, [4.0, 10.0, 1000.0][rng.below(3)], edit rng)
    onsets = onsets_on_bad_link(values, band, period, 60_000 + rng.below(10_000), edit rng)
    if onsets.is_empty() { continue }

    // The filter's delay and a gentle rise make the onset late, but only once.
    expect onsets.size == 1 and 60_000 <= onsets[0] < 70_000
    heard += 1
  }

  expect heard > 500
}

// In the highest band that a rate allows, the filter rings for longest, at about this tone.
test "ringing that outlasts the run-in doesn't cancel shaking and give it a second onset" {
  set_time_limit(120s)
  chosen = Settings { short: 3000, long: 90_000 }
  for step in 0..40 {
    swell = 300_000.0 * (1.1).powi(step)
    for phase in 0..24 {
      found = find_triggers(Detector(chosen, 1000, Band { low: 0.2, high: 0.4 }), 300, second => {
        if second == 240 { return none }

        size = if second < 200 { 50.0 } else { 250.0 }
        value = swell * (tau * 0.002 * F64(second)).sin()
          + size * (tau * (0.39 * F64(second) + F64(phase) / 24.0)).sin()
        value.to_int() else panic("it's finite")
      })

      // A trigger that was still open would end with the stream.
      expect found.size <= 1 and found.all(trigger => trigger.end < 300_000)
    }
  }
}

// Strong shaking whose size rises and falls, at 40 samples a second.
type Uneven = slow_waves | random_tones | swelling_tone

// At 100 times the noise or more. Slow waves take from 10 to 60 s, and have no band.
fn Uneven.draw(self, ticks: Int, edit rng: random.Rng) -> List<F64> {
  // Each is a size, a frequency and a phase.
  waves: List<(F64, F64, F64)> = match self {
    :slow_waves => {
      cycle = 10.0 + 50.0 * rng.float()
      [(cycle * cycle * (1.0 + 3.0 * rng.float()) + 1000.0, 1.0 / cycle, 0.0)]
    }
    :random_tones => List.filled_by(12, _ => (400.0, 0.6 + 0.8 * rng.float(), rng.float()))
    :swelling_tone => {
      beat = 1.0 / (4.0 + 12.0 * rng.float())
      [(2000.0, 5.0, 0.0), (1400.0, 5.0 + beat, rng.float())]
    }
  }

  List.filled_by(ticks, tick => {
    var value = 0.0
    for (size, frequency, phase) in waves {
      value += size * (tau * (phase + frequency * F64(tick) / 40.0)).sin()
    }

    value
  })
}

fn Uneven.draw_band(self, edit rng: random.Rng) -> Band? {
  if self is :slow_waves or rng.below(2) == 0 { none } else { Band { low: 0.5, high: 8.0 } }
}

// At 40 samples a second, the onsets in noise plus what's added at each tick, which is none if it's
// missing.
fn onsets_in_noise(
  ticks: Int,
  band: Band?,
  edit rng: random.Rng,
  added_at: fn(Int) -> F64?,
  chosen: Settings = Settings {},
) -> List<Int> {
  found = find_triggers(Detector(chosen, 25, band), ticks, tick => {
    noise = 40.0 * (rng.float() - 0.5)
    added = try added_at(tick)
    (added + noise).to_int() else panic("it's finite")
  })

  onsets_of(found)
}

// A second of 5 Hz, at 100 times the noise.
fn quake_from(arrival: Int, tick: Int) -> F64 {
  if 0 <= tick - arrival < 40 { 1500.0 * (tau * F64(tick) / 8.0).sin() } else { 0.0 }
}

// This goes by when the shaking really began and ended.
test "uneven shaking that begins in the learning gets no onset, and a quake after it does" {
  set_time_limit(120s)
  for seed in 0..600 {
    var rng = random.new(u64(seed))
    kind = Uneven.all[seed % 3]
    band = kind.draw_band(edit rng)

    // The station learns from the start or after a long gap, and may lose a second meanwhile.
    resumed = [0, 3000][rng.below(2)]
    learning = resumed + if band is none { 0 } else { 240 }
    began = learning + 210 + rng.below(930)
    lost = if rng.below(3) == 0 { learning + 210 + rng.below(950) } else { -40 }
    values = kind.draw(400 + rng.below(5000), edit rng)
    quake = max(began + values.size, learning + 1200) + 800
    onsets = onsets_in_noise(quake + 40, band, edit rng, tick => {
      if resumed - 600 <= tick < resumed or lost <= tick < lost + 40 { return none }
      (values.get(tick - began) else 0.0) + quake_from(quake, tick)
    })

    expect onsets.size == 1 and quake * 25 <= onsets[0] < quake * 25 + 500
  }
}

test "a station on quiet noise hears a quake as soon as it has learned, or settled" {
  set_time_limit(120s)
  for seed in 0..2000 {
    var rng = random.new(u64(seed))
    period = Period.of([10, 25, 100, 250][seed % 4]) else panic("it's a period")
    resumed = [0, 1000, 28_000, 40_000][rng.below(4)]
    quake = match resumed {
      0 => 30_000
      40_000 => 42_000
      else => 30_000 + period
    }

    found = find_triggers(Detector(Settings {}, period), quake / period + 1, tick => {
      if tick * period == resumed - period { return none }
      if tick * period == quake { 1_000_000 } else { rng.below(100) }
    })

    expect onsets_of(found) == [quake]
  }
}

// This compares a station with itself on the whole signal.
test "short gaps give uneven shaking no onset that the whole signal lacks" {
  set_time_limit(120s)
  var compared = 0
  for seed in 0..900 {
    var rng = random.new(u64(seed))
    kind = Uneven.all[seed % 3]
    band = kind.draw_band(edit rng)
    scale = [0.15, 0.3, 1.0][rng.below(3)]
    values = List.filled(1600, 0.0) + kind.draw(4400, edit rng).map(value => value * scale)

    // The link goes down once, or up and down for as long as 20 s.
    from = 2000 + rng.below(2000)
    to = from + [1, 800][rng.below(2)]
    down = [1, 1, 40, 400][rng.below(4)]
    round = down + [2, 40, 81, 120, 200][rng.below(5)]
    is_lost = List.filled_by(values.size, tick => {
      tick >= from and (tick - from) % round < down and tick - (tick - from) % round < to
    })

    var same_noise = copy rng
    whole = onsets_in_noise(values.size, band, edit rng, tick => values[tick])
    if whole.size > 1 { continue }  // It's so weak that it dips to `release` by itself.

    expect whole == onsets_in_noise(values.size, band, edit same_noise, tick => {
      if is_lost[tick] { none } else { values[tick] }
    })

    compared += 1
  }

  expect compared > 600
}

// This compares a station with one that has had the same shaking from the start.
test "uneven shaking that outlasts `longest` is no more a trigger than if it had always been there" {
  set_time_limit(120s)
  var compared = 0
  for seed in 0..600 {
    var rng = random.new(u64(seed))
    kind = Uneven.all[seed % 3]
    band = kind.draw_band(edit rng)
    longest = [800, 2400, 7200][rng.below(3)]
    chosen = Settings { longest: longest * 25 }
    values = kind.draw(longest + 2400, edit rng)
    if onsets_in_noise(values.size, band, edit rng, tick => values[tick], chosen) != [] { continue }

    // A gap may turn the trigger into a wait, shortly before it would have ended.
    lost_from = 1600 + longest - rng.below(400)
    lost = [0, 0, 1, 400][rng.below(4)]
    added = List.filled(1600, 0.0) + values
    onsets = onsets_in_noise(added.size, band, edit rng, tick => {
      if lost_from <= tick < lost_from + lost { none } else { added[tick] }
    }, chosen)

    expect onsets.size == 1 and 40_000 <= onsets[0] < 42_500
    compared += 1
  }

  expect compared > 550
}

test "a weak aftershock is found once a quake that outlasted `longest` has faded" {
  // The quake falls to a third in about 30 s. It's at 4 times the noise when `longest` ends it.
  var rng = random.new(1)
  onsets = onsets_in_noise(10_840, none, edit rng, tick => {
    fading = if tick < 1600 { 0.0 } else { 25_000.0 * (F64(1600 - tick) / 1200.0).exp() }
    fading * (tau * F64(tick) / 8.0).sin() + quake_from(10_800, tick) / 5.0
  })

  expect onsets.map(onset => onset / 1000) == [40, 270]
}

test "steady swell isn't taken for strong shaking, though gaps leave only its crest to learn from" {
  set_time_limit(120s)
  for cycle in [300, 400, 500, 600] {
    for phase in 0..cycle / 2 by 2 {
      for lost in [[10, 45, 65], [35, 55, 75], [40, 60, 80], [50, 70, 90]] {
        found = find_triggers(Detector(Settings {}, 100), 311, tick => {
          if lost.has(tick) { return none }
          if tick == 310 { return 10_000_000 }

          swell = 5000.0 * (tau * F64(phase + tick) / F64(cycle)).sin()
          swell.to_int() else panic("it's finite")
        })

        expect onsets_of(found) == [31_000]
      }
    }
  }
}

import random

// Each station sends one sample a second, and its site is the first letter of its name. A spike at
// second n is a trigger from n to n + 2.
const names: List<Text> = ["a1", "a2", "a3", "b1", "c1", "d1"]

fn new_watch(changes: [(Str, Str)] = []) -> Watch {
  var declared = Setup()
  for (name, value) in [("spread", "4000"), ("long", "5000"), ("lead", "3000"), ("tail", "1000")] {
    declared.set(name, value)
  }

  for (name, value) in changes { declared.set(name, value) }
  for name in names { declared.add_station(name, name[..1], 1) }
  Watch(declared)
}

fn Watch.due_lines(edit self) -> List<Text> {
  var text = ""
  while @next_report() is some(due) { text.add(due.lines()) }
  text.lines().map(line => "{line}")
}

// Sends a station's seconds from `from` until just before `to`.
fn Watch.play(edit self, name: Str, from: Int, to: Int, spikes: [(Str, Int)]) -> Int {
  values = List.filled_by(to - from, i => {
    i32(if spikes.has((name, from + i)) { 90 } else { (from + i) % 2 })
  })

  @receive(name, from * 1000, values)
}

fn all_lines(spikes: [(Str, Int)], changes: [(Str, Str)] = []) -> List<Text> {
  var session = new_watch(changes)
  for name in names { expect session.play(name, 0, 100, spikes) == 0 }
  session.finish()
  session.due_lines()
}

fn verdicts(spikes: [(Str, Int)], changes: [(Str, Str)] = []) -> List<Text> {
  all_lines(spikes, changes).filter(line => not line.starts_with("clip "))
}

test "three sites within the spread are an event, and its last onset may be at the very edge" {
  expect verdicts([("c1", 10), ("a1", 10), ("b1", 14)]) == [
    "event 1 7000 a b c",
    "onset 1 a1 a 10000 12000",
    "onset 1 c1 c 10000 12000",
    "onset 1 b1 b 14000 16000",
    "done 1 17000",
  ]
}

test "triggers that are further apart than the spread are dismissed" {
  expect verdicts([("a1", 10), ("b1", 12), ("c1", 15)])
    == ["lone a1 a 10000 12000", "lone b1 b 12000 14000", "lone c1 c 15000 17000"]
}

test "a site counts once, however many of its sensors trigger and however often" {
  lines = verdicts([("a1", 10), ("a2", 10), ("a3", 11), ("b1", 11), ("a1", 14)])
  expect lines.size == 5 and lines.all(line => line.starts_with("lone "))
}

test "a train just before a quake doesn't use up the quake's triggers" {
  expect verdicts([("d1", 10), ("a1", 13), ("b1", 15), ("c1", 17)]) == [
    "lone d1 d 10000 12000",
    "event 1 10000 a b c",
    "onset 1 a1 a 13000 15000",
    "onset 1 b1 b 15000 17000",
    "onset 1 c1 c 17000 19000",
    "done 1 20000",
  ]
}

test "a far site joins the event if it agrees with the later onsets" {
  lines = verdicts([("a1", 10), ("b1", 12), ("c1", 14), ("d1", 16), ("a2", 19)])
  expect lines[4..] == ["onset 1 d1 d 16000 18000", "lone a2 a 19000 21000", "done 1 19000"]
}

test "quakes are one event only if their clips would overlap" {
  second = each(15, 16)
  lines =
    verdicts([("a1", 10), ("b1", 10), ("c1", 10), ("a2", second), ("d1", second)], [("sites", "2")])

  bounds = lines.filter(line => not line.starts_with("onset "))
  expect bounds
    == if second == 15 {
      ["event 1 7000 a b c", "done 1 18000"]
    } else {
      ["event 1 7000 a b c", "done 1 13000", "event 2 13000 a d", "done 2 19000"]
    }
}

test "a gap at every site isn't an event" {
  var session = new_watch()
  for name in names {
    expect session.play(name, 0, 20, []) == 0
    expect session.receive(name, 21_000, List.filled_by(20, i => i32(5000 + i % 2 * 400))) == 0
  }

  session.finish()
  expect session.due_lines() == []
}

test "clips that touch share no sample, and include the stations that didn't trigger" {
  lines = all_lines([("a1", 10), ("b1", 10), ("a2", 16), ("d1", 16)], [("sites", "2")])
  expect lines.filter(line => line.starts_with("clip ") and line.contains(" a")) == [
    "clip 1 a1 7000 1 0 1 90 1 0",
    "clip 1 a2 7000 1 0 1 0 1 0",
    "clip 1 a3 7000 1 0 1 0 1 0",
    "clip 2 a1 13000 1 0 1 0 1 0",
    "clip 2 a2 13000 1 0 1 90 1 0",
    "clip 2 a3 13000 1 0 1 0 1 0",
  ]
}

test "a clip leaves a gap unfilled, and keeps the most extreme values" {
  var session = new_watch()
  for name in ["a1", "b1", "c1"] { expect session.play(name, 0, 20, [(name, 10)]) == 0 }
  expect session.receive("d1", 6000, [5, -2147483648]) == 0
  expect session.receive("d1", 11_000, [2147483647, 6, 7]) == 0
  session.finish()
  expect session.due_lines().filter(line => line.contains("d1"))
    == ["clip 1 d1 7000 -2147483648", "clip 1 d1 11000 2147483647 6"]
}

test "a long swarm is sent as it goes, and quiet time keeps only a lead-in" {
  var session = new_watch(), sent = 0
  for second in 0..1000 {
    is_spike = 10 <= second <= 500 and second % 5 == 0
    for name in names {
      expect session.receive(name, second * 1000, [if is_spike { 90 } else { 0 }]) == 0
    }

    for line in session.due_lines() {
      if line.starts_with("clip 1 a1 ") { sent += line.words().count() - 4 }
    }

    expect session.stations[0].recording.held.size <= if second < 520 { 70 } else { 3 }
  }

  expect session.event_count == 1 and sent == 503 - 7
}

test "a long clip comes a minute at a time" {
  lines = all_lines([("a1", 80), ("b1", 80), ("c1", 80)], [("lead", "70000")])
  pieces = lines.filter(line => line.starts_with("clip 1 d1 ")).map(line => line.words().list())
  expect pieces.map(words => "{words.size - 4} from {words[3]}")
    == ["60 from 10000", "13 from 70000"]
}

test "a dead station holds up an event only for the wait, and then its old samples are ignored" {
  var session = new_watch([("wait", "20000")])
  for name in ["a1", "b1", "c1"] { expect session.play(name, 0, 34, [(name, 10)]) == 0 }
  for name in ["a1", "b1", "c1"] { expect session.play(name, 34, 36, []) == 0 }
  expect session.due_lines() == []

  for name in ["a1", "b1", "c1"] { expect session.play(name, 36, 40, []) == 0 }
  lines = session.due_lines()
  expect lines.first() == "event 1 7000 a b c" and lines.last() == "done 1 13000"
  expect session.play("d1", 0, 40, []) == 16
}

test "a station that dies during a trigger holds up the rest only until its gap is long" {
  var session = new_watch()
  expect session.play("d1", 0, 11, [("d1", 10)]) == 0
  for name in ["a1", "b1"] { expect session.play(name, 81, 82, []) == 0 }
  expect session.due_lines() == []

  for name in ["a1", "b1"] { expect session.play(name, 82, 83, []) == 0 }
  expect session.due_lines() == ["lone d1 d 10000 11000"]
}

test "a station that dies during a crack doesn't hold up the rest, and gets no line" {
  var session = new_watch([("shortest", "2000")])
  expect session.play("d1", 0, 11, [("d1", 10)]) == 0
  expect session.play("c1", 0, 20, [("c1", 12)]) == 0
  for name in ["a1", "b1"] { expect session.play(name, 80, 81, []) == 0 }
  expect session.due_lines() == ["lone c1 c 12000 14000"]
}

test "a verdict waits for shaking in its spread to turn out to be a crack or a trigger" {
  var session = new_watch([("shortest", "3000")])
  spikes = [("a1", 10), ("a1", 12), ("b1", 10), ("b1", 12), ("c1", 14)]
  for name in names { expect session.play(name, 0, 16, spikes) == 0 }
  expect session.due_lines() == []

  goes_on = each(false, true)
  expect session.receive("c1", 16_000, [if goes_on { 90 } else { 0 }, 1, 0, 1]) == 0
  expect session.due_lines()
    == if goes_on {
      ["event 1 7000 a b c", "onset 1 a1 a 10000 14000", "onset 1 b1 b 10000 14000"]
    } else {
      ["lone a1 a 10000 14000", "lone b1 b 10000 14000"]
    }
}

test "a station that's exactly the wait behind two sites loses nothing" {
  (wait, ignored) = each(("20000", 0), ("19999", 1))
  var session = new_watch([("wait", wait)])
  for name in ["a1", "a2"] { expect session.play(name, 90, 91, []) == 0 }
  expect session.play("b1", 30, 31, []) == 0
  expect session.play("c1", 10, 20, []) == ignored
}

test "a repeat with other values changes neither a verdict nor a clip" {
  var session = new_watch()
  spikes = [("a1", 10), ("b1", 10), ("c1", 10)]
  for name in names {
    expect session.play(name, 0, 12, spikes) == 0
    expect session.play(name, 8, 100, [(name, 8), (name, 11)]) == 4
  }

  session.finish()
  expect session.due_lines() == all_lines(spikes)
}

test "one site's clock that's far in the future makes no other site late" {
  var session = new_watch()
  for name in ["a1", "a2"] { expect session.receive(name, 900_000_000_000_000, [1]) == 0 }
  for name in ["b1", "c1", "d1"] { expect session.play(name, 0, 20, [(name, 10)]) == 0 }
  session.finish()
  expect session.due_lines().first() == "event 1 7000 b c d"
}

test "a site whose clock is far in the future stays one of the two that make a station late" {
  var session = new_watch()
  expect session.receive("a1", 900_000_000_000_000, [1]) == 0
  expect session.play("b1", 70, 71, []) == 0
  expect session.play("c1", 0, 20, []) == 10
}

test "only a station's first line is believed at any distance, even if it had no values" {
  var session = new_watch()
  expect session.receive("a1", 0, []) == 0
  expect session.receive("a1", 9_000_000_000, [1, 2]) == 2
  expect session.receive("b1", 9_000_000_000, [1, 2]) == 0
  expect session.receive("b1", 18_000_000_000, [1, 2]) == 2
}

// An hour of noise at six sites, at ten samples a second. Each site has a crack of its own early in
// every minute, and a quake of 5 s reaches them all 45 s into every sixth minute.
fn frosty_hour(shortest: Int, seed: Int) -> Watch {
  var declared = Setup(), rng = random.new(u64(seed))
  declared.set("shortest", "{shortest}")
  for site in 0..6 { declared.add_station("{site}", "{site}", 10) }

  var session = Watch(declared)
  for minute in 0..60 {
    for site in 0..6 {
      crack = rng.below(350)
      values = List.filled_by(600, tick => {
        is_quaking = minute % 6 == 5 and 450 <= tick < 500
        swing = (5 + rng.below(11)) * if tick % 2 == 0 { 1 } else { -1 }
        i32(if tick == crack { 1000 } else if is_quaking { swing * 100 } else { swing })
      })

      expect session.receive("{site}", minute * 60_000, values) == 0
    }
  }

  session.finish()
  session
}

// This goes by when the quakes really came, and not by the triggers' lengths.
test "a frosty hour gives its quakes and nothing else, once `shortest` outlasts a crack's trigger" {
  seed = each(0..3)

  // These cracks trigger for 3 to 4.5 s, and the quakes for about 10 s.
  var session = frosty_hour(5000, seed)
  onsets = session.due_lines().filter(line => line.starts_with("onset "))
  expect session.event_count == 10 and session.lone_count == 0 and onsets.size == 60
  for i, line in onsets {
    quake = i / 6
    expect line.starts_with("onset {quake + 1} {i % 6} {i % 6} {quake * 360_000 + 345_000} ")
  }

  // A value that's near the length of the crack itself does nothing.
  var plain = frosty_hour(0, seed), matched = frosty_hour(1000, seed)
  expect plain.due_lines() == matched.due_lines()
  expect plain.event_count > 30 and plain.lone_count > 10
}

// This goes by when the quake really ended, and by which samples were sent.
test "a clip holds the whole quake, however many short gaps follow its onsets" {
  set_time_limit(120s)
  for seed in 0..200 {
    var declared = Setup(), rng = random.new(u64(seed))
    declared.set("wait", "300000")
    for site in 0..4 { declared.add_station("{site}", "{site}", 10) }

    // A quake reaches three sites at 40 s. A train passes the fourth from 55 s to the end.
    var session = Watch(declared), sent = List<(Int, Text)>()
    over = 500 + rng.below(900)
    for site in 0..4 {
      (from, to) = if site < 3 { (400, over) } else { (550, 2200) }
      var tick = 0, next_gap = from + 1 + rng.below(50)
      while tick < 2200 {
        size = (8 + rng.below(5)) * if from <= tick < to { 100 } else { 1 }
        value = i32(if tick % 2 == 0 { size } else { -size })
        expect session.receive("{site}", tick * 100, [value]) == 0
        sent.push((tick, "{site} {tick * 100} {value}"))
        tick += 1
        if tick == next_gap {
          tick += [1, 1, 10, 100][rng.below(4)]
          next_gap = tick + [25, 40, 100, 2000][rng.below(4)]
        }
      }
    }

    session.finish()
    var clipped = Set<Text>(), end = 0
    while session.next_report() is some(due) {
      if due is :done(_, to) { end = to / 100 }
      :clip(_, station, samples) = due else continue
      for sample in samples {
        expect clipped.add("{station.name} {sample.time} {sample.value}")
      }
    }

    // Gaps may hide the quake's end for a while, but the train has no part in the event.
    expect session.event_count == 1 and session.lone_count == 1
    expect over + 50 <= end < over + 600
    expect clipped == Set.of(sent.filter(each => 300 <= each.0 < end).map(each => each.1))
  }
}

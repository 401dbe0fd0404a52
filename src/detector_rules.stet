// The terms that a Detector's claims are written in. None of this runs.
part of detector

// The onset of the trigger or crack that hasn't ended yet.
pub spec fn Detector.onset(self) -> Int? {
  if @activity is :triggered(onset) { onset } else { none }
}

// When the shaking that it's waiting out began.
spec fn Detector.waiting_since(self) -> Int? {
  if @activity is :waiting(wait) { wait.began } else { none }
}

spec fn Detector.shaking_since(self) -> Int? { @onset() else @waiting_since() }

// The trigger that a gap ended, until the wait for its shaking is over.
pub spec fn Detector.deferred(self) -> Trigger? {
  if @activity is :waiting(wait) { wait.deferred } else { none }
}

spec fn Detector.is_strong(self) -> Bool { @activity is :waiting(wait) and wait.cause is :strong }

// Whether the reading is of the sample that it has just been fed, and has yet to act on.
spec fn Detector.is_latest(self, reading: Reading) -> Bool {
  reading.time + @period == @expected
    and reading.is_settled == (reading.time >= @settled_at)
    and not (@onset() is some(onset) and onset >= reading.time)
    and not (@deferred() is some(cut) and cut.end > reading.time)
    and every trigger in @found { trigger.end + trigger.waited <= reading.time }
}

// How long shaking has been down after one more sample, at this level and this long after a gap.
spec fn time_down_after(
  before: Int,
  level: F64,
  heard: Int,
  period: Int,
  settings: Settings,
) -> Int {
  if level >= settings.trigger { return 0 }
  if level <= settings.release and heard > settings.short { before + period } else { before }
}

pub spec fn are_apart(triggers: [Trigger]) -> Bool {
  every i in 0..triggers.size {
    every j in i + 1..triggers.size { triggers[i].end <= triggers[j].onset }
  }
}

// Whether no sample is missing during a trigger or for twice `short` before it, and no more than
// `bridge` is missing at a stretch for `long` before it. A run-in adds to both.
pub spec fn is_clear_of_gaps(
  trigger: Trigger,
  samples: [Sample],
  period: Int,
  run_in: Int,
  settings: Settings,
) -> Bool {
  from = trigger.onset - run_in
  is_unbroken(samples, period, from - unbroken_lead(settings), trigger.end)
    and is_unbroken(samples, period + settings.bridge, from - settings.long, trigger.end)
}

// That's twice `short` in any setup that's accepted.
spec fn unbroken_lead(settings: Settings) -> Int { min(2 * settings.short, settings.long) }

// When the learning ends after a short gap. Neither missing time nor a run-in counts toward it, and
// a fifth of `long` has to be settled signal.
spec fn Detector.learned_after(self, missing: Int, settled_at: Int) -> Int {
  if @expected >= @learned_at { return @learned_at }
  put_off = @learned_at + missing + min(@expected - @resumed_at, @run_in)
  lacking = @settings.long / 5 - @averaged
  if lacking > 0 { max(put_off, settled_at + lacking) } else { put_off }
}

spec fn listed(trigger: Trigger?) -> [Trigger] {
  if trigger is some(ended) { [ended] } else { [] }
}

// What's returned for shaking that has ended. Exactly `shortest` is enough.
spec fn unless_crack(onset: Int, end: Int, settings: Settings) -> Trigger? {
  if end >= onset + settings.shortest { Trigger { onset, end } } else { none }
}

// The trigger that's deferred once a sample is missing.
spec fn Detector.deferred_in_gap(self) -> Trigger? {
  if @onset() is some(onset) { unless_crack(onset, @expected, @settings) } else { @deferred() }
}

// Whether `returned` is the trigger that was `deferred`, if any, and its wait lasted until `time`.
spec fn is_waited_until(returned: Trigger?, deferred: Trigger?, time: Int) -> Bool {
  match (returned, deferred) {
    (some(now), some(was)) =>
      now.onset == was.onset and now.end == was.end and now.end + now.waited == time
    (none, none) => true
    else => false
  }
}

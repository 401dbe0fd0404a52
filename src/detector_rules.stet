// The terms that a Detector's claims are written in. None of this runs.
part of detector

pub spec fn are_apart(triggers: [Trigger]) -> Bool {
  every i in 0..triggers.size {
    every j in i + 1..triggers.size { triggers[i].end <= triggers[j].onset }
  }
}

// Whether no sample is missing during a trigger or for twice `short` before it, and no more than
// `bridge` is missing at a stretch for `long` before it. A run-in adds to both.
pub spec fn is_clear_of_gaps(
  trigger: Trigger,
  samples: [Sample],
  period: Int,
  run_in: Int,
  settings: Settings,
) -> Bool {
  from = trigger.onset - run_in
  is_unbroken(samples, period, from - unbroken_lead(settings), trigger.end)
    and is_unbroken(samples, period + settings.bridge, from - settings.long, trigger.end)
}

// That's twice `short` in any setup that's accepted.
spec fn unbroken_lead(settings: Settings) -> Int { min(2 * settings.short, settings.long) }

// When the learning ends after a short gap. Neither missing time nor a run-in counts toward it, and
// a fifth of `long` has to be settled signal.
spec fn Detector.learned_after(self, missing: Int, settled_at: Int) -> Int {
  if @expected >= @learned_at { return @learned_at }
  put_off = @learned_at + missing + min(@expected - @resumed_at, @run_in)
  lacking = @settings.long / 5 - @averaged
  if lacking > 0 { max(put_off, settled_at + lacking) } else { put_off }
}

spec fn listed(trigger: Trigger?) -> [Trigger] {
  if trigger is some(ended) { [ended] } else { [] }
}

// What's returned for shaking that has ended. Exactly `shortest` is enough.
spec fn unless_crack(onset: Int, end: Int, settings: Settings) -> Trigger? {
  if end >= onset + settings.shortest { Trigger { onset, end } } else { none }
}

// The trigger that's deferred once a sample is missing.
spec fn Detector.deferred_in_gap(self) -> Trigger? {
  if @onset is some(onset) { unless_crack(onset, @expected, @settings) } else { @deferred }
}

// Whether `returned` is the trigger that was `deferred`, if any, and its wait lasted until `time`.
spec fn is_waited_until(returned: Trigger?, deferred: Trigger?, time: Int) -> Bool {
  match (returned, deferred) {
    (some(now), some(was)) =>
      now.onset == was.onset and now.end == was.end and now.end + now.waited == time
    (none, none) => true
    else => false
  }
}

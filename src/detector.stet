// Finds the disturbances in one station's signal, by comparing a short average of its shaking with
// a long one (STA/LTA).
import ./sample { Sample, is_unbroken, max_time, start_of_time }
import ./setup { Period, Settings }

// A digitizer can't show less than one count. Without this floor, a single count would be an
// infinite ratio on a flat signal.
const min_background = 1.0

// A disturbance at one station, from `onset` until just before `end`.
pub data Trigger { onset: Int, end: Int }

pub type Detector {
  pub readonly settings: Settings,
  pub readonly period: Period,
  pub readonly expected: Int = start_of_time,  // when the next sample is due
  resumed_at: Int = start_of_time,             // the time of the first sample since the last gap
  pub readonly onset: Int? = none,             // of the trigger that hasn't ended yet
  has_missed_onset: Bool = false,              // of shaking that began while it was learning
  offset: F64 = 0.0,                           // the value that the signal swings around
  recent: F64 = 0.0,
  background: F64 = 0.0,
  pub readonly fed: ProofOnly<List<Sample>> = proof_only([]),
  pub readonly found: ProofOnly<List<Trigger>> = proof_only([]),  // every trigger that has ended
}
  // A trigger only begins after a whole long window of unbroken signal.
  claim if @onset is some(onset) { @resumed_at + @settings.long <= onset < @expected }
  claim @onset is none or not @has_missed_onset
  claim is_unbroken(@fed, @period, @resumed_at, @expected)
  claim @expected <= max_time + @period

  // No sample is missing during a trigger, or for a long window before it.
  claim every trigger in @found {
    is_unbroken(@fed, @period, trigger.onset - @settings.long, trigger.end)
  }

  // Triggers come one after another, so none is found twice.
  claim are_apart(@found)
  claim every trigger in @found { trigger.onset < trigger.end <= (@onset else @expected) }

pub spec fn are_apart(triggers: [Trigger]) -> Bool {
  every i in 0..triggers.size {
    every j in i + 1..triggers.size { triggers[i].end <= triggers[j].onset }
  }
}

spec fn listed(trigger: Trigger?) -> [Trigger] {
  if trigger is some(ended) { [ended] } else { [] }
}

pub fn Detector.new(settings: Settings, period: Period) -> Detector {
  Detector { settings, period }
}

// Takes the next sample, and returns the trigger that it ends, if any.
pub fn Detector.feed(edit self, sample: Sample) -> Trigger? {
  require sample.time >= @expected

  claim @expected == sample.time + @period
  claim identical(@settings, old @settings) and @period == old @period
  claim @fed == old @fed + [sample] and @found == old @found + listed(result)

  // Any missing sample is a gap, and the sample after a gap is never part of a trigger.
  claim if sample.time == old @expected {
    @resumed_at == old @resumed_at
  } else {
    @resumed_at == sample.time and @onset is none
  }

  // A trigger is returned just when it stops being open, and it never reaches into a gap.
  claim match old @onset {
    some(onset) => if @onset is none {
      result == Trigger { onset, end: old @expected }
    } else {
      result is none and @onset == onset
    }
    none => result is none and (@onset is none or @onset == sample.time)
  }

  // A trigger begins and ends just at the thresholds that were set.
  claim if sample.time == old @expected {
    level = @recent / max(old @background, 1.0)
    (@onset is not none) == match old @onset {
      none => level >= @settings.trigger
        and sample.time >= @resumed_at + @settings.long
        and not old @has_missed_onset
      some(onset) => level > @settings.release and sample.time < onset + @settings.longest
    }
  }

  // An onset is only missed while learning, and its shaking is waited out just until it's released.
  claim if sample.time == old @expected and old @onset is none {
    level = @recent / max(old @background, 1.0)
    learned_at = @resumed_at + @settings.long
    @has_missed_onset
      == if old @has_missed_onset {
        level > @settings.release and sample.time < learned_at + @settings.longest
      } else {
        level >= @settings.trigger and sample.time < learned_at
      }
  } else {
    not @has_missed_onset
  }

  // The background is frozen from a trigger's first sample to its last.
  claim if @onset is not none { identical(@background, old @background) }

  if sample.time > @expected { return @resume(sample) }

  elapsed = sample.time - @resumed_at
  short_weight = weight(@period, @settings.short, elapsed)
  swing = F64(sample.value) - @offset
  @offset += swing * short_weight
  @recent += (swing.abs() - @recent) * short_weight
  @expected = sample.time + @period
  @fed = proof_only(@fed + [sample])

  ratio = @recent / max(@background, min_background)
  if @onset is some(onset) {
    if ratio > @settings.release {
      if sample.time - onset < @settings.longest { return none }

      // Shaking that lasts this long is the new background, or the trigger might never end.
      @background = @recent
    }

    ended = Trigger { onset, end: sample.time }
    @onset = none
    @found = proof_only(@found + [ended])
    return ended
  }

  if ratio >= @settings.trigger and elapsed >= @settings.long and not @has_missed_onset {
    @onset = sample.time
    return none
  }

  @background += (swing.abs() - @background) * weight(@period, @settings.long, elapsed)

  // Shaking that begins while it's learning is waited out. As a trigger it would be timed at the
  // end of the learning, and so agree with other sites because of a gap.
  @has_missed_onset = if @has_missed_onset {
    ratio > @settings.release
  } else {
    ratio >= @settings.trigger
  }

  if @has_missed_onset and elapsed >= @settings.long + @settings.longest {
    @has_missed_onset = false
    @background = @recent
  }

  none
}

// Forgets all that was learned, since a sensor may come back with another offset or gain.
fn Detector.resume(edit self, sample: Sample) -> Trigger? {
  proved require sample.time > @expected

  ended = @interrupt()
  self = Detector {
    settings: @settings,
    period: @period,
    expected: sample.time + @period,
    resumed_at: sample.time,
    offset: F64(sample.value),
    fed: proof_only(@fed + [sample]),
    found: @found,
  }

  ended
}

// Ends the open trigger, if any, because the sample that's due will never come.
pub fn Detector.interrupt(edit self) -> Trigger? {
  claim @onset is none and @found == old @found + listed(result)
  claim result == (old @onset).map(onset => Trigger { onset, end: @expected })

  ended = Trigger { onset: try @onset, end: @expected }
  @onset = none
  @found = proof_only(@found + [ended])
  ended
}

// One sample's share of a moving average. Until the window has filled, it's a plain mean, so that
// the background doesn't start out too low.
fn weight(period: Period, window: Int, elapsed: Int) -> F64 {
  F64(period) / F64(min(window, elapsed))
}

// Finds the disturbances in one station's signal, by comparing a short average of its shaking with
// a long one (STA/LTA). `feed` measures each sample, and then acts on it by what the station is
// doing: listening, following a trigger or waiting shaking out.
import ./band { Band, Filter }
import ./sample { Sample, is_unbroken, max_time, start_of_time }
import ./setup { Period, Settings }

part detector_rules, detector_proofs

// A digitizer can't show less than one count. Without this floor, a single count would be an
// infinite ratio on a flat signal.
const min_background = 1.0

// The rules' multiples. The claims spell out their own numbers, so that a slip here is caught.
const shorts_to_settle = 2         // after a short gap
const shorts_of_doubt = 6          // after a short gap, in which a dip doesn't end a wait
const shorts_to_stay_down = 5      // at or below `release`, before a doubtful wait ends
const shorts_to_know_calm = 5      // of learning, before any shaking can be called strong
const triggers_to_be_strong = 3.0  // over the calm background
const settled_parts_per_long = 5   // one part of the learning has to be settled signal
const fades_per_long = 2           // in each, the loudest shaking falls to about a third

// A disturbance at one station, from `onset` until just before `end`. One that's briefer than
// `shortest` is a crack, which is followed in just the same way, and then left out.
pub data Trigger {
  onset: Int,
  end: Int,
  waited: Int = 0,  // how long its shaking was waited out after that, if a short gap ended it
}

// What a station is doing about its shaking. Whether it has learned and settled goes by the time.
type Activity =
  | listening              // for shaking that reaches `trigger`
  | triggered(onset: Int)  // by shaking that may yet turn out to be a crack
  | waiting(Wait)          // for the end of shaking that can't have an onset, or a second one

data Wait {
  cause: Cause,
  began: Int,                 // when its shaking reached `trigger`
  down_for: Int = 0,          // its time at or below `release`, since it was last at `trigger`
  deferred: Trigger? = none,  // the trigger that a gap ended, which is returned after the wait
}

// Why shaking is waited out.
type Cause =
  | learning  // It began in the learning, and is being learned as background.
  | strong    // It began in the learning, but is too strong to learn, so the background is frozen.
  | gap       // After the learning, a gap cut into it or came just before it. That freezes it too.

// What one sample shows.
data Reading {
  time: Int,
  is_settled: Bool,
  size: F64,        // of its swing
  background: F64,  // as it was before this sample, and at least `min_background`
  ratio: F64,       // recent shaking over that
  shown: F64,       // the same, but spread over a whole `short` if there has been less since a gap
}

pub type Detector {
  pub readonly settings: Settings,
  pub readonly period: Period,
  filter: Filter?,                             // for its band, if it has one
  pub readonly run_in: Size,                   // how long after a gap samples only feed the filter
  pub readonly expected: Int = start_of_time,  // when the next sample is due
  resumed_at: Int = start_of_time,             // the time of the first sample since the last gap
  settled_at: Int,                             // when `recent` can be trusted after a short gap
  last_settled: Int = start_of_time,           // the time of the latest settled sample
  learned_at: Int,                             // when its learning ends, unless more is missing
  activity: Activity = :listening,
  offset: F64 = 0.0,             // what the signal swings around, if there's no band
  recent: F64 = 0.0,             // the short average of its shaking
  background: F64 = 0.0,         // the long one
  averaged: Int = 0,             // how much settled signal has counted toward the background
  calm_background: F64? = none,  // the background before any shaking that has since raised it
  loudest: F64 = 0.0,            // the most that `recent` has been in this shaking, slowly fading
  pub readonly fed: ProofOnly<List<Sample>> = proof_only([]),
  pub readonly found: ProofOnly<List<Trigger>> = proof_only([]),  // every trigger it has returned
}
  // Only a band has a run-in, and no sample in it is settled.
  claim (@filter is none) == (@run_in == 0) and @settled_at >= @resumed_at + @run_in

  // A trigger only begins once it has learned and settled.
  claim if @onset() is some(onset) { max(@learned_at, @settled_at) <= onset < @expected }
  claim max(@learned_at, @settled_at) >= @resumed_at + @run_in + unbroken_lead(@settings)
  claim @resumed_at <= @expected and is_unbroken(@fed, @period, @resumed_at, @expected)
  claim is_unbroken(
    @fed,
    @period + @settings.bridge,
    @learned_at - @settings.long - @run_in,
    @expected,
  )
  claim @expected <= max_time + @period
  claim @expected == start_of_time or any sample in @fed { sample.time + @period == @expected }

  claim every trigger in @found { is_clear_of_gaps(trigger, @fed, @period, @run_in, @settings) }

  // A wait is for a gap just if its shaking began after the learning.
  claim if @activity is :waiting(wait) {
    wait.began < @expected and (wait.cause is :gap) == (wait.began >= @learned_at)
  }

  // A trigger is only deferred while its own shaking is waited out.
  claim if @deferred() is some(trigger) {
    @waiting_since() == trigger.onset
      and trigger.onset < trigger.end <= @expected
      and trigger.end - trigger.onset >= @settings.shortest
      and is_clear_of_gaps(trigger, @fed, @period, @run_in, @settings)
  }

  // Triggers come one after another, so none is found twice.
  claim are_apart(@found)
  claim every trigger in @found {
    trigger.onset < trigger.end <= trigger.end + trigger.waited <= (@pending_onset() else @expected)
  }

  // No crack is ever taken for a trigger.
  claim every trigger in @found { trigger.end - trigger.onset >= @settings.shortest }

pub fn Detector.new(settings: Settings, period: Period, band: Band? = none) -> Detector {
  filter = band.map(chosen => Filter(chosen, period))
  run_in = band.map(chosen => chosen.run_in(period)) else 0
  settled_at = start_of_time + run_in
  Detector { settings, period, filter, run_in, settled_at, learned_at: settled_at + settings.long }
}

// Takes the next sample, and returns the trigger whose shaking it ends, if any.
pub fn Detector.feed(edit self, sample: Sample) -> Trigger? {
  require sample.time >= @expected

  claim @expected == sample.time + @period
  claim identical(@settings, old @settings) and @period == old @period and @run_in == old @run_in
  claim @fed == old @fed + [sample] and @found == old @found + listed(result)

  // Any missing sample is a gap, and the sample after a gap is never part of a trigger.
  claim if sample.time == old @expected {
    @resumed_at == old @resumed_at
      and @settled_at == old @settled_at
      and @learned_at == old @learned_at
  } else {
    @resumed_at == sample.time and @onset() is none
  }

  claim @last_settled == if sample.time >= @settled_at { sample.time } else { old @last_settled }

  // A short gap costs just the time to settle, and any shaking is waited out. A long one starts
  // over, and so does one after which the background has expired. It ends a deferred trigger's wait
  // at the first missing sample.
  claim if sample.time > old @expected {
    missing = sample.time - old @expected
    if missing <= @settings.bridge
        and old @last_settled >= sample.time - @settings.long - @settings.bridge {
      identical(@background, old @background)
        and @settled_at == sample.time + @run_in + 2 * @settings.short
        and @learned_at == (old self).learned_after(missing, @settled_at)
        and @waiting_since() == (old self).shaking_since()
        and @deferred() == (old self).deferred_in_gap()
        and result is none
    } else {
      @settled_at == sample.time + @run_in
        and @learned_at == sample.time + @run_in + @settings.long
        and @waiting_since() is none
        and is_waited_until(result, (old self).deferred_in_gap(), old @expected)
    }
  }

  // Otherwise a trigger is returned just when it stops being open, or when the wait for its shaking
  // ends. A crack isn't returned.
  claim if sample.time == old @expected {
    match (old self).onset() {
      some(onset) => @deferred() is none
        and if @onset() is none {
          result == unless_crack(onset, old @expected, @settings)
        } else {
          result is none and @onset() == onset
        }
      none => (@onset() is none or @onset() == sample.time)
        and if @waiting_since() is none {
          is_waited_until(result, (old self).deferred(), sample.time)
        } else {
          result is none and @deferred() == (old self).deferred()
        }
    }
  }

  // Shaking that's still going on at `longest` is never lost as a crack.
  claim if (old self).onset() is some(onset)
      and @settings.shortest <= @settings.longest
      and old @expected >= onset + @settings.longest {
    (result else @deferred()) == Trigger { onset, end: old @expected }
  }

  // The run-in isn't shaking or settled signal, and neither begins nor ends a trigger or a wait.
  claim if sample.time == old @expected and sample.time < @resumed_at + @run_in {
    identical(self, Detector { ..old self, filter: @filter, expected: @expected, fed: @fed })
      and @onset() is none
  }

  // A trigger begins and ends just at the thresholds that were set.
  claim if sample.time == old @expected {
    level = @recent / max(old @background, 1.0)
    (@onset() is not none) == match (old self).onset() {
      none => level >= @settings.trigger
        and sample.time >= max(@learned_at, @settled_at)
        and (old self).waiting_since() is none
      some(onset) => level > @settings.release and sample.time < onset + @settings.longest
    }
  }

  // An onset is only missed while learning or settling. Shaking is waited out until the station has
  // settled and its filter has stopped ringing, and then just until it has died away or has lasted
  // too long. No wait ends at the sample that shows it to be strong.
  claim if sample.time == old @expected and sample.time >= @resumed_at + @run_in {
    background = max(old @background, 1.0)
    level = @recent / background
    heard = sample.time - @resumed_at - if @run_in > @period { @run_in - @period } else { 0 }
    share = F64(min(heard, @settings.short)) / F64(@settings.short)
    shown = if sample.time < @settled_at { level * share } else { level }
    match old @activity {
      :listening if @onset() is none and shown >= @settings.trigger =>
        @waiting_since() == sample.time
      :listening | :triggered(_) => @waiting_since() is none
      :waiting(was) if was.cause is :learning and @is_strong() => @waiting_since() == was.began
      :waiting(was) => {
        down_for = time_down_after(was.down_for, shown, heard, @period, @settings)
        goes_on = sample.time < @settled_at
          or @is_ringing_over(background)
          or if level > @settings.release {
            sample.time < max(was.began, @learned_at) + @settings.longest
          } else {
            (was.cause is :strong or (was.began >= @learned_at and heard < 6 * @settings.short))
              and down_for < 5 * @settings.short
          }

        if goes_on {
          @activity is :waiting(wait) and wait.began == was.began and wait.down_for == down_for
        } else {
          @activity is :listening
        }
      }
    }
  }

  // The background is frozen from the first sample of a trigger or a crack to its last, and
  // likewise while it waits out shaking that began once it had learned, or was found to be strong.
  claim if @onset() is not none
      or (@waiting_since() is some(began) and began >= @learned_at)
      or (@waiting_since() is not none and (old self).is_strong()) {
    identical(@background, old @background)
  }

  if sample.time > @expected { return @resume(sample) }

  @expected = sample.time + @period
  @fed = proof_only(@fed + [sample])
  filtered = if edit @filter is some(filter) { filter.pass(sample.value) } else { none }
  if sample.time < @resumed_at + @run_in { return none }

  reading = @measure(sample, filtered)
  match @activity {
    :listening => {
      @listen(reading)
      none
    }
    :triggered(onset) => @follow_trigger(onset, reading)
    :waiting(wait) => @follow_wait(wait, reading)
  }
}

// Takes a sample into recent shaking. `filtered` is its value in the band, if there is one.
fn Detector.measure(edit self, sample: Sample, filtered: F64?) -> Reading {
  short_weight = weight(@period, @settings.short, @heard_for(sample.time))
  swing = filtered else F64(sample.value) - @offset
  if filtered is none { @offset += swing * short_weight }
  @recent += (swing.abs() - @recent) * short_weight

  is_settled = sample.time >= @settled_at
  if is_settled { @last_settled = sample.time }

  background = max(@background, min_background)
  ratio = @recent / background
  shown = if is_settled { ratio } else { ratio * @share_of_short(sample.time) }
  Reading { time: sample.time, is_settled, size: swing.abs(), background, ratio, shown }
}

// How much shaking has been measured since the last gap, with the sample at `now`. That leaves out
// the run-in, or with no band the first sample, which only gives the offset.
fn Detector.heard_for(self, now: Int) -> Int { now + @period - @resumed_at - max(@run_in, @period) }

// How much of the short window has been filled since the last gap. A sample or two can reach
// `trigger` by chance, and the wait that followed could last through a whole storm.
fn Detector.share_of_short(self, now: Int) -> F64 {
  F64(min(@heard_for(now), @settings.short)) / F64(@settings.short)
}

// Begins a trigger or a wait if the shaking has reached `trigger`, and otherwise learns.
fn Detector.listen(edit self, reading: Reading) {
  proved require @activity is :listening and @is_latest(reading)

  if reading.shown >= @settings.trigger {
    @begin_shaking(reading)
  } else {
    if @is_calm(reading) { @calm_background = reading.background }
    @learn(reading)
  }
}

// Whether later shaking can be measured against this background, to tell if it's strong. At first
// the background is too rough for that.
fn Detector.is_calm(self, reading: Reading) -> Bool {
  reading.is_settled
    and reading.ratio <= @settings.release
    and @averaged >= shorts_to_know_calm * @settings.short
}

// Shaking in the learning or the settling is waited out. As a trigger, it would be timed at their
// end, and so agree with other sites because of a gap.
fn Detector.begin_shaking(edit self, reading: Reading) {
  proved require @activity is :listening and @is_latest(reading)

  @loudest = 0.0
  if reading.time < @learned_at {
    cause = @learn_or_freeze(reading)
    @activity = :waiting(Wait { cause, began: reading.time })
  } else if not reading.is_settled {
    @activity = :waiting(Wait { cause: :gap, began: reading.time })
  } else {
    @activity = :triggered(reading.time)
  }
}

// Returns the trigger if this sample ends it, unless it was a crack.
fn Detector.follow_trigger(edit self, onset: Int, reading: Reading) -> Trigger? {
  proved require @activity == :triggered(onset) and @is_latest(reading)

  @follow_loudest(reading)
  if reading.ratio > @settings.release and reading.time - onset < @settings.longest { return none }

  @end_shaking(reading)
  ended = @trigger_of(onset, reading.time)
  @found = proof_only(@found + listed(ended))
  ended
}

// Returns the trigger that was deferred, if this sample ends the wait. This and `goes_on` are
// inline, since a call for each sample would make a wait about 7% slower.
inline fn Detector.follow_wait(edit self, was: Wait, reading: Reading) -> Trigger? {
  proved require @activity == :waiting(was) and @is_latest(reading)

  @follow_loudest(reading)
  match was.cause {
    :learning => if @learn_or_freeze(reading) is :strong {
      @activity = :waiting(Wait { ..was, cause: :strong })
      return none
    }
    // The learning ends when it would have without the shaking.
    :strong => if reading.is_settled and reading.time < @learned_at { @averaged += @period }
    :gap => {}
  }

  wait = Wait { ..was, down_for: @count_time_down(was.down_for, reading) }
  if @goes_on(wait, reading) {
    @activity = :waiting(wait)
    return none
  }

  @end_shaking(reading)
  ended = wait.trigger_at_end(reading.time)
  @found = proof_only(@found + listed(ended))
  ended
}

// Recent shaking reads too low to count until it has had a whole `short` since the last gap.
fn Detector.count_time_down(self, so_far: Int, reading: Reading) -> Int {
  if reading.shown >= @settings.trigger { return 0 }
  is_down = reading.shown <= @settings.release and @heard_for(reading.time) > @settings.short
  if is_down { so_far + @period } else { so_far }
}

inline fn Detector.goes_on(self, wait: Wait, reading: Reading) -> Bool {
  if not reading.is_settled or @is_ringing_over(reading.background) { return true }

  if reading.ratio > @settings.release {
    reading.time < max(wait.began, @learned_at) + @settings.longest
  } else {
    @may_be_a_dip(wait.cause, reading.time)
      and wait.down_for < shorts_to_stay_down * @settings.short
  }
}

// Very strong swell or hum rings past the run-in, and that can cancel shaking for a moment.
fn Detector.is_ringing_over(self, background: F64) -> Bool {
  @filter is some(filter) and filter.ringing() > max(@recent, background)
}

// Whether shaking that's down to `release` has to stay down before it's over. Soon after a gap,
// slow waves read as quiet near a crest, since the level was taken afresh.
fn Detector.may_be_a_dip(self, cause: Cause, now: Int) -> Bool {
  match cause {
    :learning => false
    :strong => true
    :gap => @heard_for(now) < shorts_of_doubt * @settings.short
  }
}

// The deferred trigger, if any, for a wait that ends at `time`.
fn Wait.trigger_at_end(self, time: Int) -> Trigger? {
  @deferred.map(trigger => Trigger { ..trigger, waited: time - trigger.end })
}

// Shaking that's ended by `longest` is the new background, or it would just trigger again.
fn Detector.end_shaking(edit self, reading: Reading) {
  if reading.ratio > @settings.release { @background = @loudest }
  @activity = :listening
}

// This is what lasting shaking leaves as the background. Recent shaking may be in a dip just then,
// and a long average would stay high after a quake that's fading, and hide its aftershocks.
fn Detector.follow_loudest(edit self, reading: Reading) {
  if not reading.is_settled { return }
  faded = @loudest * (1.0 - F64(fades_per_long * @period) / F64(@settings.long))
  @loudest = max(faded, @recent)
}

// A level that's taken afresh follows a slow swell too closely, so shaking can read low until the
// station has settled. If that lowered the background, a run of short gaps would end in a trigger.
fn Detector.learn(edit self, reading: Reading) {
  if reading.is_settled {
    @averaged += @period
    @background += (reading.size - @background) * weight(@period, @settings.long, @averaged)
  } else if @recent > @background {
    @background += (reading.size - @background) * (F64(@period) / F64(@settings.long))
  }
}

// Learns shaking that began in the learning, but puts the calm background back if it's strong. One
// that has learned part of some strong shaking is so high that a dip would end the wait, and so low
// that the next rise would trigger. Weaker shaking is still learned, since noise can reach
// `trigger` by chance while the background is rough.
fn Detector.learn_or_freeze(edit self, reading: Reading) -> Cause {
  @learn(reading)
  calm = @calm_background else return :learning
  level = reading.shown * reading.background
  if level < triggers_to_be_strong * @settings.trigger * calm { return :learning }

  @background = calm
  :strong
}

// Takes the first sample after a gap. A sensor may come back from any gap with another offset, and
// from a long one with another gain too.
fn Detector.resume(edit self, sample: Sample) -> Trigger? {
  proved require sample.time > @expected

  ended = @interrupt(sample.time)
  run_in_end = sample.time + @run_in
  if not @is_long_gap(sample.time) {
    @settled_at = run_in_end + shorts_to_settle * @settings.short
    if @expected < @learned_at {
      left_to_learn = @learned_at - max(@expected, @resumed_at + @run_in)
      @learned_at = run_in_end + left_to_learn

      // A link that never lets it settle would leave it with no real background at all.
      lacking = @settings.long / settled_parts_per_long - @averaged
      if lacking > 0 { @learned_at = max(@learned_at, @settled_at + lacking) }
    }
  } else {
    @settled_at = run_in_end
    if @run_in == 0 { @last_settled = sample.time }
    @learned_at = run_in_end + @settings.long
    @activity = :listening
    @background = 0.0
    @averaged = 0
    @calm_background = none
  }

  @expected = sample.time + @period
  @resumed_at = sample.time
  @offset = F64(sample.value)
  if edit @filter is some(filter) { filter.restart(sample.value) }
  @recent = 0.0
  @fed = proof_only(@fed + [sample])
  ended
}

// Whether it would be a long gap if the next sample came at `time`, or any later.
fn Detector.is_long_gap(self, time: Int) -> Bool {
  // The background can't follow the wind while the station never settles.
  has_expired = time - @last_settled > @settings.long + @settings.bridge
  time - @expected > @settings.bridge or has_expired
}

// Ends the open trigger or crack, if any, because no more samples will come from before `until`.
// The rest of its shaking is waited out, so that it doesn't get a second onset. The trigger is
// deferred meanwhile, since its clip has to cover that wait, and is returned once the gap is long.
pub fn Detector.interrupt(edit self, until: Int) -> Trigger? {
  claim @onset() is none and @found == old @found + listed(result)
  claim if until - @expected <= @settings.bridge
      and @last_settled >= until - @settings.long - @settings.bridge {
    result is none and @deferred() == (old self).deferred_in_gap()
  } else {
    is_waited_until(result, (old self).deferred_in_gap(), @expected) and @deferred() is none
  }

  claim @waiting_since() == (old self).shaking_since()

  if @activity is :triggered(onset) {
    deferred = @trigger_of(onset, @expected)
    @activity = :waiting(Wait { cause: :gap, began: onset, deferred })
  }

  :waiting(wait) = @activity else return none
  if not @is_long_gap(until) { return none }

  ended = wait.trigger_at_end(@expected)
  @activity = :waiting(Wait { ..wait, deferred: none })
  @found = proof_only(@found + listed(ended))
  ended
}

// The onset of the trigger or crack that's open, or of the trigger that's deferred.
pub fn Detector.pending_onset(self) -> Int? {
  match @activity {
    :listening => none
    :triggered(onset) => onset
    :waiting(wait) => wait.deferred?.onset
  }
}

// Returns none if the shaking was a crack.
fn Detector.trigger_of(self, onset: Int, end: Int) -> Trigger? {
  if end - onset < @settings.shortest { none } else { Trigger { onset, end } }
}

// One sample's share of a moving average. Until the window has filled, it's a plain mean, so that
// the background doesn't start out too low.
fn weight(period: Period, window: Int, elapsed: Int) -> F64 {
  F64(period) / F64(min(window, elapsed))
}

// One station's stream: its recent samples, and its triggers that haven't been judged yet. A
// trigger is resolved once it has ended, and so has any wait for its shaking. It's queued then.
import ./band { Band }
import ./detector { Detector, Trigger }
import ./recording { Recording }
import ./sample { Sample, Time, max_time, start_of_time }
import ./setup { Refusal, Settings, StationInfo, refuse }

pub type Station {
  pub readonly info: StationInfo,
  pub readonly triggers: Deque<Trigger> = Deque(),  // resolved and not yet judged, oldest first
  pub readonly known_until: Int = start_of_time,  // each earlier time is a sample or a gap
  pub readonly heard_at: Int = start_of_time,  // the latest time at which one of its lines began
  pub readonly recording: Recording = Recording(),
  pub readonly detector: Detector,
  pub readonly judged: ProofOnly<List<Trigger>> = proof_only([]),  // those that have left the queue
}
  // The detector sees just the samples that are accepted, at the station's own rate.
  claim @detector.fed == @recording.added and @detector.period == @info.period

  // The queue passes on just the detector's triggers, each once and in order.
  claim @judged + @triggers.items() == @detector.found

  // A trigger is only open while no sample is missing.
  claim @detector.expected <= @known_until
  claim @detector.onset() is none or @detector.expected == @known_until

  // A silent station defers a trigger for no more than `bridge`.
  claim @detector.deferred() is none
    or @known_until <= @detector.expected + @detector.settings.bridge

pub fn Station.new(info: StationInfo, settings: Settings, band: Band?) -> Station {
  Station { info, detector: Detector(settings, info.period, band) }
}

// Takes consecutive samples, of which the first is at `start`. Returns how many at the front were
// ignored, because the stream is already past their times.
pub fn Station.receive(edit self, start: Time, values: [i32]) -> Int fails Refusal {
  // The other samples are kept exactly as they came, each at its own time.
  claim if succeeds {
    0 <= result <= values.size
      and is_extended(old @held(), @held(), start, @info.period, values, result)
      and is_extended(old @accepted(), @accepted(), start, @info.period, values, result)
  }

  // Just those that the stream was already past are ignored.
  claim if succeeds {
    every i in 0..values.size {
      (i < result) == (start + i * @info.period < old @known_until)
    }
  }

  claim @has_grown_from(old self)
  claim fails == not is_valid_line(start, values.size, @info.period)
  claim if fails { identical(self, old self) }
  claim if succeeds {
    @heard_at == max(old @heard_at, start)
      and @known_until <= max(old @known_until, start + values.size * @info.period)
  }

  @check_line(start, values.size)
  period = @info.period
  var ignored = 0
  while ignored < values.size and start + ignored * period < @known_until { ignored += 1 }

  @heard_at = max(@heard_at, start)
  @skip_to(start)
  for i in ignored..values.size {
    invariant @has_grown_from(old self)
    invariant @known_until <= max(old @known_until, start + i * period)
    invariant is_extended(old @held(), @held(), start, period, values[..i], ignored)

    // Its history grows by the same samples as what it holds.
    invariant is_extended(old @accepted(), @accepted(), start, period, values[..i], ignored)

    @add(Sample { time: start + i * period, value: values[i] })
  }

  ignored
}

// Refuses a line of `count` samples whose times are bad.
pub fn Station.check_line(self, start: Time, count: Size) fails Refusal {
  period = @info.period

  // If times could drift, each millisecond of drift would be a gap, and leave the station deaf.
  if start % period != 0 {
    refuse("{@info.name}'s times have to be multiples of {period}")
  }

  if start + (count - 1) * period > max_time { refuse("the time is out of range") }
}

pub fn Station.has_sent_line(self) -> Bool { @heard_at > start_of_time }

pub spec fn is_valid_line(start: Int, count: Int, period: Int) -> Bool {
  period > 0 and start % period == 0 and start + (count - 1) * period <= max_time
}

pub spec fn Station.held(self) -> [Sample] { @recording.held.items() }

// Every sample that it has taken in, including those that it no longer holds.
pub spec fn Station.accepted(self) -> [Sample] { @recording.added }

// Every sample that has gone into a clip.
pub spec fn Station.clipped(self) -> [Sample] { @recording.clipped }

// Whether no trigger that's queued, open, deferred or still to come begins before `time`.
pub spec fn Station.is_judged_until(self, time: Int) -> Bool {
  time <= @resolved_until() and every trigger in @triggers.items() { time <= trigger.onset }
}

// Whether it has a resolved trigger, judged or not, that began from `from` to `until`, inclusive.
pub spec fn Station.has_onset(self, from: Int, until: Int) -> Bool {
  any trigger in @detector.found { from <= trigger.onset <= until }
}

// Whether its triggers from `start` on are all still queued, and none is queued from before
// `first`.
pub spec fn Station.is_queued_from(self, start: Int, first: Int) -> Bool {
  @is_judged_until(first) and every trigger in @judged { trigger.onset < start }
}

// Whether it has only taken in samples and gaps since it was `before`, and handed nothing out.
pub spec fn Station.has_grown_from(self, before: Station) -> Bool {
  queued = before.triggers.items()
  @info == before.info
    and identical(@detector.settings, before.detector.settings)
    and @judged == before.judged
    and @clipped() == before.clipped()
    and @recording.whole_from == before.recording.whole_from
    and @known_until >= before.known_until
    and @resolved_until() >= before.resolved_until()
    and queued.is_prefix_of(@triggers.items())
    and every i in queued.size..@triggers.size {
      @triggers.items()[i].onset >= before.resolved_until()
    }
    and before.held().is_prefix_of(@held())
    and every i in before.held().size..@held().size { @held()[i].time >= before.known_until }
}

// Whether `after` is `before` and then all of a line's values but the first `ignored`.
pub spec fn is_extended(
  before: [Sample],
  after: [Sample],
  start: Int,
  period: Int,
  values: [i32],
  ignored: Int,
) -> Bool {
  0 <= ignored <= values.size
    and after.size == before.size + values.size - ignored
    and after[..before.size] == before
    and every i in ignored..values.size {
      kept = after[before.size + i - ignored]
      kept.time == start + i * period and kept.value == values[i]
    }
}

fn Station.add(edit self, sample: Sample) {
  @recording.add(sample)
  if @detector.feed(sample) is some(trigger) { @triggers.push_back(trigger) }
  @known_until = @detector.expected
}

// Takes whatever hasn't arrived from before `time` to be a gap.
pub fn Station.skip_to(edit self, time: Int) {
  claim @has_grown_from(old self) and @known_until == max(old @known_until, time)

  if time <= @known_until { return }
  @known_until = time
  if @detector.interrupt(time) is some(trigger) { @triggers.push_back(trigger) }
}

// Every trigger that begins before this time is resolved.
pub fn Station.resolved_until(self) -> Int { @detector.pending_onset() else @known_until }

pub fn Station.next_onset(self) -> Int? { @triggers.first()?.onset }

pub fn Station.pop_trigger(edit self) -> Trigger {
  trigger = @triggers.pop_front() else panic("the station has a trigger")
  @judged = proof_only(@judged + [trigger])
  trigger
}

pub fn Station.has_sample_before(self, time: Int) -> Bool {
  @recording.held.first() is some(oldest) and oldest.time < time
}

pub fn Station.cut(edit self, from: Int, to: Int) -> List<Sample> { @recording.cut(from, to) }

pub fn Station.forget_before(edit self, time: Int) { @recording.forget_before(time) }

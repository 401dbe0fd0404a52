// One station's stream, and its triggers that haven't been judged yet.
import ./detector { Detector, Trigger }
import ./sample { Sample, Time, max_time, start_of_time }
import ./setup { Refusal, Settings, StationInfo, refuse }

pub type Station {
  pub readonly info: StationInfo,
  pub readonly triggers: Deque<Trigger> = Deque(),  // those that have ended, oldest first
  pub readonly known_until: Int = start_of_time,    // each earlier time is a sample or a gap
  detector: Detector,
}

pub fn Station.new(info: StationInfo, settings: Settings) -> Station {
  Station { info, detector: Detector(settings, info.period) }
}

// Takes consecutive samples, of which the first is at `start`. Returns how many at the front were
// ignored, because the stream is already past their times.
pub fn Station.receive(edit self, start: Time, values: [i32]) -> Int fails Refusal {
  period = @info.period

  // If times could drift, each millisecond of drift would be a gap, and leave the station deaf.
  if start % period != 0 {
    refuse("{@info.name}'s times have to be multiples of {period}")
  }

  if start + (values.size - 1) * period > max_time { refuse("the time is out of range") }

  @skip_to(start)
  var ignored = 0
  for i, value in values {
    time = start + i * period
    if time < @known_until { ignored += 1 } else { @add(Sample { time, value }) }
  }

  ignored
}

fn Station.add(edit self, sample: Sample) {
  if @detector.feed(sample) is some(trigger) { @triggers.push_back(trigger) }
  @known_until = @detector.expected
}

// Takes whatever hasn't arrived from before `time` to be a gap.
pub fn Station.skip_to(edit self, time: Int) {
  if time <= @known_until { return }
  @known_until = time
  if @detector.interrupt() is some(trigger) { @triggers.push_back(trigger) }
}

// Every trigger that begins before this time has ended.
pub fn Station.settled_until(self) -> Int { @detector.onset else @known_until }

pub fn Station.next_onset(self) -> Int? { @triggers.first()?.onset }

pub fn Station.pop_trigger(edit self) -> Trigger {
  @triggers.pop_front() else panic("the station has a trigger")
}

// Times are milliseconds on the analyst's own clock, which all of a session's stations share.

pub const max_time = 1_000_000_000_000_000

pub type Time = Int where -max_time <= it <= max_time

// No sample, trigger or clip reaches either of these.
pub const start_of_time = -2 * max_time
pub const end_of_time = 2 * max_time

// `value` is in the digitizer's counts.
pub data Sample { time: Time, value: i32 }

pub spec fn since(samples: [Sample], from: Int) -> [Sample] {
  samples.filter(sample => sample.time >= from)
}

pub spec fn between(samples: [Sample], from: Int, to: Int) -> [Sample] {
  samples.filter(sample => from <= sample.time < to)
}

// Whether there's no gap from `from` until just before `to`. A sample stands for one `period`.
pub spec fn is_unbroken(samples: [Sample], period: Int, from: Int, to: Int) -> Bool {
  every time in from..to { has_sample_at(samples, period, time) }
}

pub spec fn has_sample_at(samples: [Sample], period: Int, time: Int) -> Bool {
  any sample in samples { sample.time <= time < sample.time + period }
}

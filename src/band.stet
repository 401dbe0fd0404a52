// A band of frequencies to listen in, and the filter that passes it.
import math { pi }
import ./setup { Period }

// In cycles a second.
pub type Frequency = F64 where 0.01 <= it <= 400.0

pub data Band { low: Frequency, high: Frequency }

pub fn Band.is_wide_enough(self) -> Bool { @high >= 2.0 * @low }

// Whether `length` is less than this many cycles of `low`. Dividing whole numbers rounds just as
// reading `low` did, so a length that's exactly at the edge isn't taken to be under it.
pub fn Band.is_under_cycles(self, length: Int, cycles: F64) -> Bool {
  @low < cycles * 1000.0 / F64(length)
}

// The time from a filter's first sample to the first that's at least three cycles later.
pub fn Band.run_in(self, period: Period) -> Size {
  estimate = (3000.0 / @low).to_int() else panic("it's five minutes at most")
  var length = max(estimate / period, 1) * period
  while @is_under_cycles(length, 3.0) { length += period }
  length
}

// A fourth-order Butterworth high-pass, and then a low-pass. Each is two sections.
pub type Filter {
  high_pass: [Section; 2],
  low_pass: [Section; 2],
  fade: F64,   // the share of its slowest ringing that's left after one sample
  cycle: Int,  // how many samples make about one cycle of `low`
  first_value: F64 = 0.0,
  passed: Int = 0,  // how many samples it has taken since that one
  jolt: F64 = 0.0,  // the most that its first cycle's values would have faded to by its end
}

// The band has to lie below half the rate.
pub fn Filter.new(band: Band, period: Period) -> Filter {
  high_pass = butterworth(band.low, period)
  low_pass = butterworth(band.high, period)
  fade = max(high_pass[1].fade(), low_pass[1].fade())
  Filter { high_pass, low_pass, fade, cycle: band.run_in(period) / period / 3 }
}

// Starts afresh, as if the signal had always been at `value`.
pub fn Filter.restart(edit self, value: i32) {
  @first_value = F64(value)
  @passed = 0
  @jolt = 0.0
  for edit section in @high_pass { section.clear() }
  for edit section in @low_pass { section.clear() }
}

// Takes the next sample, and returns its filtered value.
pub fn Filter.pass(edit self, value: i32) -> F64 {
  var signal = F64(value) - @first_value
  for edit section in @high_pass { signal = section.step(signal).high }
  for edit section in @low_pass { signal = section.step(signal).low }
  @passed += 1
  if @passed <= @cycle { @jolt = max(@jolt * @fade, signal.abs()) }
  signal
}

// About how much of the latest value may be ringing from the restart, once the first cycle is over.
pub fn Filter.ringing(self) -> F64 { @jolt * @fade.pow(F64(@passed - @cycle)) }

// A second-order bilinear filter, in the state-variable form. The direct form gives the same
// answers, but loses whole counts to rounding when its corner is far below the rate.
type Section { gain: F64, feedback: F64, scale: F64, band_sum: F64 = 0.0, low_sum: F64 = 0.0 }

data Outputs { high: F64, low: F64 }

// The second section rings for longer than the first.
fn butterworth(corner: Frequency, period: Period) -> [Section; 2] {
  // The tangent puts half power exactly at the corner.
  gain = (pi * corner * F64(period) / 1000.0).tan()
  [Section(gain, pi / 8.0), Section(gain, 3.0 * pi / 8.0)]
}

fn Section.new(gain: F64, pole_angle: F64) -> Section {
  feedback = gain + 2.0 * pole_angle.cos()
  Section { gain, feedback, scale: 1.0 / (1.0 + gain * feedback) }
}

// The radius of its poles.
fn Section.fade(self) -> F64 { (1.0 - 2.0 * @gain * (@feedback - @gain) * @scale).sqrt() }

fn Section.clear(edit self) {
  @band_sum = 0.0
  @low_sum = 0.0
}

fn Section.step(edit self, input: F64) -> Outputs {
  high = (input - @feedback * @band_sum - @low_sum) * @scale
  middle = @band_sum + @gain * high
  low = @low_sum + @gain * middle
  @band_sum = middle + @gain * high
  @low_sum = low + @gain * middle
  Outputs { high, low }
}

import math { tau }
import random

// The power that a Butterworth pair passes at `frequency`, by the textbook formula.
fn expected_power(band: Band, rate: F64, frequency: F64) -> F64 {
  warped = (pi * frequency / rate).tan()
  below = (pi * band.low / rate).tan() / warped
  above = warped / (pi * band.high / rate).tan()
  1.0 / ((1.0 + below.powi(8)) * (1.0 + above.powi(8)))
}

// A sine and a cosine go through two filters, so that any one sample gives the power.
fn measured_power(band: Band, period: Period, frequency: F64) -> F64 {
  var sines = Filter(band, period), cosines = Filter(band, period), power = 0.0
  for tick in 0..band.run_in(period) / period * 4 + 200 {
    angle = tau * frequency * F64(tick * period) / 1000.0
    sine = sines.pass(i32((2e9 * angle.sin()).round().to_int() else panic("it's finite")))
    cosine = cosines.pass(i32((2e9 * angle.cos()).round().to_int() else panic("it's finite")))
    power = (sine * sine + cosine * cosine) / 4e18
  }

  power
}

test "the filter passes what a Butterworth pair should, at its corners and on each side" {
  (band, period) = each(
    (Band { low: 2.0, high: 8.0 }, 25),
    (Band { low: 0.2, high: 0.4 }, 1000),
    (Band { low: 200.0, high: 400.0 }, 1),
    (Band { low: 0.01, high: 0.02 }, 1),
    (Band { low: 0.01, high: 400.0 }, 1),
  )

  for frequency in [band.low / 4.0, band.low, band.low * 1.5, band.high, band.high * 1.2] {
    ratio = measured_power(band, period, frequency)
      / expected_power(band, 1000.0 / F64(period), frequency)
    expect ratio.is_near(1.0, 1e-5)
  }
}

test "a restarted filter forgets its past, and its first value doesn't matter" (offset: i16) {
  band = Band { low: 2.0, high: 8.0 }
  var fresh = Filter(band, 25), used = Filter(band, 25), rng = random.new(1)
  for _ in 0..50 { _ = used.pass(i32(rng.below(2_000_000_000))) }

  level = Int(offset) * 60_000
  used.restart(i32(level))
  expect used.pass(i32(level)) == 0.0
  for _ in 0..50 {
    swing = rng.below(1000)
    expect used.pass(i32(level + swing)) == fresh.pass(i32(swing))
  }
}

test "the run-in is three cycles exactly, rounded up to a sample" {
  period = each(1, 25, 1000)

  // These are in thousandths, so that the right answer needs no rounding.
  for low in 10..=20_000 {
    band = Band { low: F64(low) / 1000.0, high: 400.0 }
    expect band.run_in(period) == 3_000_000.ceil_div(low * period) * period
  }
}

test "ringing from a restart is never much more than the filter says, and both fade" {
  (band, period) = each(
    (Band { low: 2.0, high: 8.0 }, 25),
    (Band { low: 0.5, high: 1.0 }, 100),
    (Band { low: 0.2, high: 0.4 }, 1000),
  )

  // A steady slope has nothing in the band, so all that comes out is ringing.
  var filter = Filter(band, period)
  run_in = band.run_in(period) / period
  for tick in 1..=3 * run_in {
    value = filter.pass(i32(tick * 1_000_000))
    if tick >= run_in { expect value.abs() < 3.0 * filter.ringing() }
  }

  expect filter.ringing() < 100.0
}

// Helpers that the tests share. They call none of the library's code.

import random
import ./counting { FrameNumber, Hour, Minute, Second, Time }

pub fn at(hours: Hour, minutes: Minute, seconds: Second, frames: FrameNumber) -> Time {
  Time { hours, minutes, seconds, frames }
}

pub fn drop_at(hours: Hour, minutes: Minute, seconds: Second, frames: FrameNumber) -> Time {
  Time { hours, minutes, seconds, frames, is_drop_frame: true }
}

// Returns the 80 bits of a word, as the standard lays them out. `spare` fills the user bits and the
// flags that don't affect the time.
pub fn word_bits(time: Time, spare: u64 = 0) -> List<Bool> {
  var bits = List.filled_by(64, i => (spare >> i) & 1 == 1)
  fields = [
    (0, 4, time.frames % 10),
    (8, 2, time.frames / 10),
    (10, 1, Int(time.is_drop_frame)),
    (16, 4, time.seconds % 10),
    (24, 3, time.seconds / 10),
    (32, 4, time.minutes % 10),
    (40, 3, time.minutes / 10),
    (48, 4, time.hours % 10),
    (56, 2, time.hours / 10),
  ]
  for (first, width, value) in fields {
    for i in 0..width { bits[first + i] = (value >> i) & 1 == 1 }
  }

  for digit in "0011111111111101".bytes { bits.push(digit == '1') }
  bits
}

// Returns a square wave of these frames, in which each takes `160 * half_cell` samples.
pub fn audio_of(times: [Time], half_cell: Size = 10) -> List<F32> {
  var samples = List<F32>(), level: F32 = -0.5
  for time in times {
    for bit in word_bits(time) {
      level = -level
      samples.grow_by(half_cell, level)
      if bit { level = -level }
      samples.grow_by(half_cell, level)
    }
  }

  samples
}

// Adds white noise. `strength` is its RMS level, as a share of the signal's.
pub fn with_noise(samples: [F32], strength: F64, seed: Int) -> List<F32> {
  var rng = random.new(seed)
  samples.map(sample => sample + F32(0.5 * strength * rng.normal()))
}

// Helpers that the tests share. They call none of the library's code.

import random
import ./counting { FrameNumber, Hour, Minute, Rate, Second, Time }
import ./framer { Direction }
import ./sighting { Sighting }
import ./timeline { Event, Frame }

pub fn at(hours: Hour, minutes: Minute, seconds: Second, frames: FrameNumber) -> Time {
  Time { hours, minutes, seconds, frames }
}

pub fn drop_at(hours: Hour, minutes: Minute, seconds: Second, frames: FrameNumber) -> Time {
  Time { hours, minutes, seconds, frames, is_drop_frame: true }
}

// Returns the 80 bits of a word, as the standard lays them out. `spare` fills the user bits and the
// flags that don't affect the time.
pub fn word_bits(time: Time, spare: u64 = 0) -> List<Bool> {
  var bits = List.filled_by(64, i => (spare >> i) & 1 == 1)
  fields = [
    (0, 4, time.frames % 10),
    (8, 2, time.frames / 10),
    (10, 1, Int(time.is_drop_frame)),
    (16, 4, time.seconds % 10),
    (24, 3, time.seconds / 10),
    (32, 4, time.minutes % 10),
    (40, 3, time.minutes / 10),
    (48, 4, time.hours % 10),
    (56, 2, time.hours / 10),
  ]
  for (first, width, value) in fields {
    for i in 0..width { bits[first + i] = (value >> i) & 1 == 1 }
  }

  for digit in "0011111111111101".bytes { bits.push(digit == '1') }
  bits
}

// Returns a square wave of these frames, in which each takes `160 * half_cell` samples.
pub fn audio_of(times: [Time], half_cell: Size = 10) -> List<F32> {
  var samples = List<F32>(), level: F32 = -0.5
  for time in times {
    for bit in word_bits(time) {
      level = -level
      samples.grow_by(half_cell, level)
      if bit { level = -level }
      samples.grow_by(half_cell, level)
    }
  }

  samples
}

// Adds white noise. `strength` is its RMS level, as a share of the signal's.
pub fn with_noise(samples: [F32], strength: F64, seed: Int) -> List<F32> {
  var rng = random.new(seed)
  samples.map(sample => sample + F32(0.5 * strength * rng.normal()))
}

// Returns `count` times in a row, by counting on as a timecode generator does.
pub fn times_from(first: Time, count: Size, rate: Rate) -> List<Time> {
  per_second = match rate {
    :fps24 => 24
    :fps25 => 25
    :fps30 | :fps2997_drop => 30
  }

  var times = List<Time>(), frames: Int = first.frames
  var seconds = (first.hours * 60 + first.minutes) * 60 + first.seconds
  is_drop_frame = rate is :fps2997_drop
  while times.size < count {
    is_dropped = is_drop_frame and frames < 2 and seconds % 60 == 0 and seconds % 600 != 0
    if frames < per_second and not is_dropped {
      time = at(seconds / 3600, seconds / 60 % 60, seconds % 60, frames)
      times.push(Time { ..time, is_drop_frame })
    }

    frames += 1
    if frames >= per_second { (frames, seconds) = (0, (seconds + 1) % 86_400) }
  }

  times
}

// Returns back-to-back sightings of this length. In reverse, the last time is played first. With
// the usual length, 2,500 samples a second is 25 frames.
pub fn laid_out(
  times: [Time],
  start: Size = 0,
  direction: Direction = :forward,
  length: Size = 100,
) -> List<Sighting> {
  List.filled_by(times.size, i => Sighting {
    time: times[if direction is :forward { i } else { times.size - 1 - i }],
    direction,
    start: start + i * length,
    end: start + (i + 1) * length,
  })
}

// Sums up events, as in "3 frames, gap 300..400, 25 frames".
pub fn outline(events: [Event]) -> Text {
  var parts = List<Text>()
  for group in events.chunks_by(event => event is :frame(_)) {
    for index, event in group {
      match event {
        :frame(_) => if index == 0 { parts.push(group.size.with_noun("frame", "frames")) }
        :gap(gap) => parts.push("gap {gap.start}..{gap.end}")
        :jump(jump) => parts.push("jump at {jump.sample}")
      }
    }
  }

  parts.join(", ")
}

pub fn frames_in(events: [Event]) -> List<Frame> {
  events.filter_map(event => if event is :frame(frame) { frame } else { none })
}

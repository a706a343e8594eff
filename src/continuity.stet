// Decides whether the timecode on both sides of a gap is one unbroken recording.

import ./counting { Rate }
import ./rules { arrives, could_play_on, follows, has_time_for }
import ./sighting { Sighting }

// The speed in a gap is taken to lie between the speeds on either side, give or take this much.
const drift_percent = 2

// Returns whether play could have got from `before` to `after` in the samples between them.
pub fn is_continuous(before: Sighting, after: Sighting, rate: Rate) -> Bool {
  require before.end <= after.start
  claim result == could_play_on(before, after, rate)
  claim if before.end == after.start and before.direction == after.direction {
    result == follows(before, after, rate)
  }

  if not before.time.exists_at(rate) or not after.time.exists_at(rate) { return false }

  gap = after.start - before.end
  lengths = (before.end - before.start, after.end - after.start)
  most = frames_in_gap(gap, min(lengths.0, lengths.1), 100 + drift_percent)

  // Play that turned around may have done so anywhere in the gap.
  fewest = if before.direction == after.direction {
    frames_in_gap(gap, max(lengths.0, lengths.1), 100 - drift_percent)
  } else {
    -most
  }

  moved = place_at_start(after, rate) - place_at_end(before, rate)
  played = if before.direction is :forward { moved } else { -moved }

  // Times repeat each day, so this is the least move from `fewest` up that would arrive.
  spec least = fewest + (played - fewest).floor_mod(rate.frames_per_day)
  prove every count: Int {
    has_time_for(before, after, count) == (fewest <= count <= most)
  }

  prove arrives(before, after, least, rate)
  (played - fewest).floor_mod(rate.frames_per_day) <= most - fewest
}

// Returns whether two frames go by at the same pace, give or take the drift. At a steady speed,
// frames of two rates don't, since even 24 and 25 are 4% apart.
pub fn has_same_pace(a: Sighting, b: Sighting) -> Bool {
  lengths = (a.end - a.start, b.end - b.start)
  100 * max(lengths.0, lengths.1) <= (100 + drift_percent) * min(lengths.0, lengths.1)
}

// Returns the nearest whole number of frames that a gap holds, at this percentage of a frame's
// speed.
fn frames_in_gap(gap: Size, frame_length: Size, percent: u8) -> i128 {
  require frame_length > 0
  claim if gap == 0 { result == 0 }

  (i128(gap) * percent + 50 * frame_length) / (100 * frame_length)
}

// A place counts frames from midnight. Frame n lies between places n and n + 1.
fn place_at_start(sighting: Sighting, rate: Rate) -> Int {
  sighting.time.position(rate) + Int(sighting.direction is :reverse)
}

fn place_at_end(sighting: Sighting, rate: Rate) -> Int {
  sighting.time.position(rate) + Int(sighting.direction is :forward)
}

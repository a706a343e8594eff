// A stretch of unbroken play, and which gaps don't break it.

import ./counting { Rate, Time }
import ./framer { Direction }
import ./standard { Standard, standard_of }
import ./timeline { Frame, SampleRate }

// Play that goes on with no jump, no turn, and no gap that isn't bridged.
pub data Segment {
  // The times of its first and last frames in the audio, so in reverse `first` is the later time.
  first: Time,
  last: Time,
  // Its earliest sample, and one past its latest.
  start: Size,
  end: Size,
  direction: Direction,
  // This is none if its frames have no rate.
  rate: Rate?,
  // Whether the project gave that rate to every one of its read frames.
  is_rate_given: Bool,
  frames_read: Size,
  // The frames in its bridged gaps.
  frames_missing: Size,
  // The mean, over the frames that were read.
  frames_per_second: F64,
  // This is none with no rate, with under 24 frames read, or if no standard has its pace.
  standard: Standard?,
}

pub const max_missing = 250

pub type Missing = Int where 0 <= it <= max_missing

// Takes two frames with no jump between them, and the next one out on each side. Returns how many
// are missing between the two, or none if the second begins a new segment.
pub fn missing_between(earlier: Frame?, before: Frame, after: Frame, later: Frame?) -> Missing? {
  proved require before.end <= after.start
  claim if result is some(missing) {
    before.direction == after.direction
      and before.rate == after.rate
      and before.end + missing <= after.start
  }

  if before.direction != after.direction or before.rate != after.rate { return none }

  gap = after.start - before.end
  if gap == 0 { return 0 }

  rate = try before.rate
  moved = after.time.position(rate) - before.time.position(rate)
  played = if before.direction is :forward { moved } else { -moved }
  missing = try Missing.of((played - 1).floor_mod(rate.frames_per_day))
  fits = fits_side(gap, missing, before, earlier) and fits_side(gap, missing, after, later)
  if missing > 0 and fits { missing } else { none }
}

// A dropout can clip the frame beside it, so the next one out may give the length instead.
fn fits_side(gap: Int, missing: Missing, nearest: Frame, next_out: Frame?) -> Bool {
  fills(gap, missing, nearest) or (next_out is some(frame) and fills(gap, missing, frame))
}

// Returns whether this many frames like this one would fill the gap, to within a quarter of one.
fn fills(gap: Int, missing: Missing, like: Frame) -> Bool {
  length = i128(like.end - like.start)
  -length <= 4 * (gap - missing * length) <= length
}

// A segment that later frames may still join.
pub type OpenSegment {
  first: Frame,
  pub readonly next_to_last: Frame? = none,
  pub readonly last: Frame,
  is_rate_given: Bool,
  frames_read: Size = 1,
  frames_missing: Size = 0,
  samples_read: Size,
}
  // So none of the counts can overflow.
  claim @frames_read <= @samples_read and @samples_read + @frames_missing <= @last.end

pub fn OpenSegment.new(frame: Frame) -> OpenSegment {
  OpenSegment {
    first: frame,
    last: frame,
    is_rate_given: frame.is_rate_given,
    samples_read: frame.end - frame.start,
  }
}

// Adds a frame that comes after this many missing ones.
pub fn OpenSegment.add(edit self, frame: Frame, missing: Missing) {
  proved require @last.end + missing <= frame.start

  @next_to_last = replace(edit @last, frame)
  @is_rate_given = @is_rate_given and frame.is_rate_given
  @frames_read += 1
  @frames_missing += missing
  @samples_read += frame.end - frame.start
}

pub fn OpenSegment.closed(self, sample_rate: SampleRate) -> Segment {
  standard = if @first.rate is some(rate) {
    standard_of(rate, @frames_read, @samples_read, sample_rate)
  } else {
    none
  }

  Segment {
    first: @first.time,
    last: @last.time,
    start: @first.start,
    end: @last.end,
    direction: @first.direction,
    rate: @first.rate,
    is_rate_given: @is_rate_given,
    frames_read: @frames_read,
    frames_missing: @frames_missing,
    frames_per_second: F64(@frames_read) * F64(sample_rate) / F64(@samples_read),
    standard,
  }
}

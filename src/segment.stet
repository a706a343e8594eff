// A stretch of unbroken play, and which gaps don't break it.

import ./counting { Rate, Time }
import ./framer { Direction }
import ./standard { Standard, standard_of }
import ./timeline { Frame, SampleRate }

// Play that goes on with no jump, no turn, and no gap that isn't bridged.
pub data Segment {
  // The times of its first and last frames in the audio, so in reverse `first` is the later time.
  first: Time,
  last: Time,
  // Its earliest sample, and one past its latest.
  start: Size,
  end: Size,
  direction: Direction,
  // This is none if its frames have no rate.
  rate: Rate?,
  // Whether the project gave that rate to every one of its read frames.
  is_rate_given: Bool,
  frames_read: Size,
  // The frames in its bridged gaps.
  frames_missing: Size,
  // The mean, over the frames that were read.
  frames_per_second: F64,
  // This is none with no rate, with under 24 frames read, or if no standard has its pace.
  standard: Standard?,
}

pub const max_missing = 250

pub type Missing = Int where 0 <= it <= max_missing

// The frames on one side of a gap. A dropout can clip the nearest one, so the next one out from the
// gap may give a frame's length instead.
pub data Side { nearest: Frame, next_out: Frame? }

// Takes two sides with no jump between them. Returns how many frames are missing there, which is 0
// if they meet, or none if the second side begins a new segment.
pub fn missing_between(before: Side, after: Side) -> Missing? {
  proved require before.nearest.end <= after.nearest.start
  claim if result is some(missing) {
    before.nearest.direction == after.nearest.direction
      and before.nearest.rate == after.nearest.rate
      and before.nearest.end + missing <= after.nearest.start
  }

  (from, to) = (before.nearest, after.nearest)
  if from.direction != to.direction or from.rate != to.rate { return none }

  gap = to.start - from.end
  if gap == 0 { return 0 }

  rate = try from.rate
  moved = to.time.position(rate) - from.time.position(rate)
  played = if from.direction is :forward { moved } else { -moved }
  missing = try Missing.of((played - 1).floor_mod(rate.frames_per_day))
  fits = before.fits(gap, missing) and after.fits(gap, missing)
  if missing > 0 and fits { missing } else { none }
}

fn Side.fits(self, gap: Int, missing: Missing) -> Bool {
  fills(gap, missing, @nearest) or (@next_out is some(frame) and fills(gap, missing, frame))
}

// Returns whether this many frames like this one would fill the gap, to within a quarter of one.
fn fills(gap: Int, missing: Missing, like: Frame) -> Bool {
  length = i128(like.end - like.start)
  -length <= 4 * (gap - missing * length) <= length
}

// A segment that later frames may still join.
pub type OpenSegment {
  first: Frame,
  // Its latest frames, which are the side before any gap that comes next.
  pub readonly ending: Side,
  is_rate_given: Bool,
  frames_read: Size = 1,
  frames_missing: Size = 0,
  samples_read: Size,
}
  // So none of the counts can overflow.
  claim @frames_read <= @samples_read and @samples_read + @frames_missing <= @ending.nearest.end

pub fn OpenSegment.new(frame: Frame) -> OpenSegment {
  OpenSegment {
    first: frame,
    ending: Side { nearest: frame, next_out: none },
    is_rate_given: frame.is_rate_given,
    samples_read: frame.end - frame.start,
  }
}

pub fn OpenSegment.last(self) -> Frame { @ending.nearest }

// Adds a frame that comes after this many missing ones.
pub fn OpenSegment.add(edit self, frame: Frame, missing: Missing) {
  proved require @last().end + missing <= frame.start

  @ending = Side { nearest: frame, next_out: @last() }
  @is_rate_given = @is_rate_given and frame.is_rate_given
  @frames_read += 1
  @frames_missing += missing
  @samples_read += frame.end - frame.start
}

pub fn OpenSegment.closed(self, sample_rate: SampleRate) -> Segment {
  standard = if @first.rate is some(rate) {
    standard_of(rate, @frames_read, @samples_read, sample_rate)
  } else {
    none
  }

  Segment {
    first: @first.time,
    last: @last().time,
    start: @first.start,
    end: @last().end,
    direction: @first.direction,
    rate: @first.rate,
    is_rate_given: @is_rate_given,
    frames_read: @frames_read,
    frames_missing: @frames_missing,
    frames_per_second: F64(@frames_read) * F64(sample_rate) / F64(@samples_read),
    standard,
  }
}

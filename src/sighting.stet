// Frames as they were read, and whether one carries on from another.

import ./counting { Rate, Time }
import ./framer { Direction }
import ./rules { follows, may_follow }

// A frame that was read, which may still be wrong. It covers the samples in `start..end`.
pub data Sighting { time: Time, direction: Direction, start: Size, end: Size } where start < end

// A word has no checksum, so only its neighbors can vouch for it. This many in a row are trusted.
pub const min_run = 3

// Returns whether `next` begins where this frame ends, and has the next number in their direction.
pub fn Sighting.leads_to(self, next: Sighting, rate: Rate) -> Bool {
  claim result == follows(self, next, rate)

  counts_on = match @direction {
    :forward => @time.is_just_before(next.time, rate)
    :reverse => next.time.is_just_before(@time, rate)
  }

  @end == next.start and @direction == next.direction and counts_on
}

pub fn Sighting.could_lead_to(self, next: Sighting) -> Bool {
  claim result == may_follow(self, next, none)

  Rate.all.any(rate => @leads_to(next, rate))
}

// The frames lie back to back, and none begins before `earliest`.
pub spec fn is_run(frames: [Sighting], earliest: Int) -> Bool {
  (every frame in frames { frame.start >= earliest })
    and (every i in 1..frames.size { frames[i - 1].end == frames[i].start })
}

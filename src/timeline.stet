// Writes the answer: the frames that are trusted, and the gaps and jumps between them.

import ./continuity { is_continuous }
import ./counting { Rate, Time }
import ./framer { Direction }
import ./sighting { Sighting, min_run }

// Samples per second.
pub type SampleRate = Int where it >= 1

// A frame that can be trusted. Samples are counted from 0, across all blocks.
pub data Frame {
  time: Time,
  direction: Direction,
  // The frame's earliest sample. In forward play, this is the instant that its time names.
  start: Size,
  // One past its latest sample. In reverse play, this is the instant that its time names.
  end: Size,
  // How fast frames are going by, as measured over this one.
  frames_per_second: F64,
  // This is none in a stretch that was too short to show how its frames are numbered.
  rate: Rate?,
  // 1 is normal speed, in either direction. This is none when `rate` is.
  speed: F64?,
} where start < end

// The samples from `start` up to `end` have no timecode that can be trusted.
pub data Gap { start: Size, end: Size }

// The recording isn't continuous between the last frame, `from`, and the next one, `to`, which
// starts at `sample`. If there's a gap between those two, it's reported first.
pub data Jump { sample: Size, from: Time, to: Time }

pub type Event = frame(Frame) | gap(Gap) | jump(Jump)

pub type Timeline { sample_rate: SampleRate, pub readonly last: Frame? = none }

pub fn Timeline.new(sample_rate: SampleRate) -> Timeline { Timeline { sample_rate } }

// Returns the first sample that no event has covered yet.
pub fn Timeline.reported_to(self) -> Size { @last?.end else 0 }

// Reports a run of frames that vouch for each other.
pub fn Timeline.add_run(edit self, run: [Sighting], rate: Rate?) -> List<Event> {
  require run.size >= min_run

  var events = @gap_up_to(run[0].start)
  if @jump_to(run[0], rate) is some(jump) { events.push(:jump(jump)) }
  for sighting in run { events.push(@add_frame(sighting, rate)) }
  events
}

// Reports a frame if it carries on from the last one, and otherwise returns none.
pub fn Timeline.add_if_next(edit self, sighting: Sighting) -> Event? {
  last = try @last
  rate = try last.rate
  if last.sighting().leads_to(sighting, rate) { @add_frame(sighting, rate) } else { none }
}

// Returns the jump from the last frame to this one, or none if they could be one recording. Where
// neither side has shown its rate, any rate will do.
pub fn Timeline.jump_to(self, next: Sighting, next_rate: Rate?) -> Jump? {
  last = try @last
  for rate in Rate.all {
    is_possible = (last.rate else rate) == rate and (next_rate else rate) == rate
    if is_possible and is_continuous(last.sighting(), next, rate) { return none }
  }

  Jump { sample: next.start, from: last.time, to: next.time }
}

// Returns the gap between the last frame and this sample, if there is one.
pub fn Timeline.gap_up_to(self, end: Size) -> List<Event> {
  if @reported_to() < end { [:gap(Gap { start: @reported_to(), end })] } else { [] }
}

fn Timeline.add_frame(edit self, sighting: Sighting, rate: Rate?) -> Event {
  Sighting { time, direction, start, end } = sighting
  frames_per_second = F64(@sample_rate) / F64(end - start)
  speed = rate.map(known => frames_per_second / known.frames_per_second)
  frame = Frame { time, direction, start, end, frames_per_second, rate, speed }
  @last = frame
  :frame(frame)
}

pub fn Frame.sighting(self) -> Sighting {
  Sighting { time: @time, direction: @direction, start: @start, end: @end }
}

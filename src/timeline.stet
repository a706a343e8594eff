// Writes the answer: the frames that are trusted, and the gaps and jumps between them.

import ./continuity { is_continuous }
import ./counting { Rate, Time }
import ./framer { Direction }
import ./rules { covers }
import ./sighting { Sighting, is_run, min_run }

// Samples per second.
pub type SampleRate = Int where it >= 1

// A frame that can be trusted. Samples are counted from 0, across all blocks.
pub data Frame {
  time: Time,
  direction: Direction,
  // The frame's earliest sample. In forward play, this is the instant that its time names.
  start: Size,
  // One past its latest sample. In reverse play, this is the instant that its time names.
  end: Size,
  // How fast frames are going by, as measured over this one.
  frames_per_second: F64,
  // This is none in a stretch that was too short to show how its frames are numbered.
  rate: Rate?,
  // 1 is normal speed, in either direction. This is none when `rate` is.
  speed: F64?,
} where start < end

// The samples from `start` up to `end` have no timecode that can be trusted.
pub data Gap { start: Size, end: Size }

// The recording isn't continuous between the last frame, `from`, and the next one, `to`, which
// starts at `sample`. If there's a gap between those two, it's reported first.
pub data Jump { sample: Size, from: Time, to: Time }

pub type Event = frame(Frame) | gap(Gap) | jump(Jump)

pub type Timeline {
  sample_rate: SampleRate,
  pub readonly last: Frame? = none,
  // Every event so far. Only the claims have this, so it takes no memory.
  pub readonly history: ProofOnly<List<Event>> = proof_only([]),
}
  claim covers(@history, @reported_to())

pub fn Timeline.new(sample_rate: SampleRate) -> Timeline { Timeline { sample_rate } }

// Returns the first sample that no event has covered yet.
pub fn Timeline.reported_to(self) -> Size { @last?.end else 0 }

// Reports a run of frames that vouch for each other.
pub fn Timeline.add_run(edit self, run: [Sighting], rate: Rate?) -> List<Event> {
  require run.size >= min_run
  proved require is_run(run, @reported_to())
  claim identical(@history, old @history + result)
  claim @reported_to() == run[run.size - 1].end

  var events = @gap_up_to(run[0].start)
  if @jump_to(run[0], rate) is some(jump) { events.push(:jump(jump)) }
  frames = run.map(sighting => frame_of(sighting, rate, @sample_rate))
  events.append(frames.map(frame => Event.frame(frame)))

  @last = frames[frames.size - 1]
  @history = proof_only(@history + events)
  events
}

// Reports a frame if it carries on from the last one, and otherwise returns none.
pub fn Timeline.add_if_next(edit self, sighting: Sighting) -> Event? {
  claim if result is some(event) {
    identical(@history, old @history + [event]) and @reported_to() == sighting.end
  } else {
    identical(self, old self)
  }

  last = try @last
  rate = try last.rate
  if not last.sighting().leads_to(sighting, rate) { return none }

  frame = frame_of(sighting, rate, @sample_rate)
  @last = frame
  @history = proof_only(@history + [Event.frame(frame)])
  :frame(frame)
}

// Returns the jump from the last frame to this one, or none if they could be one recording. Where
// neither side has shown its rate, any rate will do.
pub fn Timeline.jump_to(self, next: Sighting, next_rate: Rate?) -> Jump? {
  proved require @reported_to() <= next.start

  last = try @last
  for rate in Rate.all {
    is_possible = (last.rate else rate) == rate and (next_rate else rate) == rate
    if is_possible and is_continuous(last.sighting(), next, rate) { return none }
  }

  Jump { sample: next.start, from: last.time, to: next.time }
}

// Returns the gap between the last frame and this sample, if there is one.
pub fn Timeline.gap_up_to(self, end: Size) -> List<Event> {
  if @reported_to() < end { [:gap(Gap { start: @reported_to(), end })] } else { [] }
}

fn frame_of(sighting: Sighting, rate: Rate?, sample_rate: SampleRate) -> Frame {
  Sighting { time, direction, start, end } = sighting
  frames_per_second = F64(sample_rate) / F64(end - start)
  speed = rate.map(known => frames_per_second / known.frames_per_second)
  Frame { time, direction, start, end, frames_per_second, rate, speed }
}

pub fn Frame.sighting(self) -> Sighting {
  Sighting { time: @time, direction: @direction, start: @start, end: @end }
}

// Writes the answer: the frames that are trusted, and the gaps and jumps between them.

import ./appending {
  confirms_more, fits_between, judges_more, leads_up_to, marks_more, names_more, next_plays_on,
  vouches_for_more,
}
import ./continuity { is_continuous }
import ./counting { Rate, Time, is_label }
import ./framer { Direction }
import ./rules {
  confirms_jumps, counts_in_order, covers, marks_none_as_given, is_pair, is_triple,
  judges_every_break, keeps_gaps_whole, marks_just_the_jumps, names_both_sides, vouches_for_frames,
}
import ./sighting { Sighting, is_run, min_run }

// Samples per second.
pub type SampleRate = Int where it >= 1

// A frame that can be trusted. Samples are counted from 0, across all blocks.
pub data Frame {
  time: Time,
  direction: Direction,
  // The frame's earliest sample. In forward play, this is the instant that its time names.
  start: Size,
  // One past its latest sample. In reverse play, this is the instant that its time names.
  end: Size,
  // How fast frames are going by, as measured over this one.
  frames_per_second: F64,
  // This is learned from the audio where it can be. In a stretch that was too short to show how its
  // frames are numbered, it's the project's rate. It's none there if the project has no rate, or if
  // a frame in that stretch has a number that's too high for it.
  rate: Rate?,
  // Whether `rate` was given by the project, and not learned from the audio.
  is_rate_given: Bool = false,
  // 1 is normal speed, in either direction. This is none when `rate` is.
  speed: F64?,
} where start < end

// The samples from `start` up to `end` have no timecode that can be trusted.
pub data Gap { start: Size, end: Size }

// The recording isn't continuous between the last frame, `from`, and the next one, `to`, which
// starts at `sample`. If there's a gap between those two, it's reported first.
pub data Jump { sample: Size, from: Time, to: Time }

pub type Event = frame(Frame) | gap(Gap) | jump(Jump)

pub type Timeline {
  sample_rate: SampleRate,
  pub readonly last: Frame? = none,
  // Every event so far. Only the claims have this, so it takes no memory.
  pub readonly history: ProofOnly<List<Event>> = proof_only([]),
}
  claim covers(@history, 0, @reported_to())
  claim vouches_for_frames(@history)
  claim confirms_jumps(@history)
  claim marks_just_the_jumps(@history)
  claim keeps_gaps_whole(@history)
  claim names_both_sides(@history)
  claim judges_every_break(@history)
  claim marks_none_as_given(@history)
  claim if @last is some(frame) {
    is_triple(@history, @history.size - 3) and identical(@history[@history.size - 1], :frame(frame))
  } else {
    @history.is_empty()
  }

pub fn Timeline.new(sample_rate: SampleRate) -> Timeline { Timeline { sample_rate } }

// Returns the first sample that no event has covered yet.
pub fn Timeline.reported_to(self) -> Size { @last?.end else 0 }

// Reports a run of frames that vouch for each other.
pub fn Timeline.add_run(edit self, run: [Sighting], rate: Rate?) -> List<Event> {
  require run.size >= min_run
  proved require is_run(run, @reported_to()) and counts_in_order(run, rate)
  claim identical(@history, old @history + result)
  claim @reported_to() == run[run.size - 1].end
  claim @last is some(last) and last.rate == rate and last.sighting() == run[run.size - 1]
  claim not result.is_empty() and (if result[0] is :frame(first) { first.sighting() == run[0] })

  breaks = @breaks_before(run[0], rate)
  frames = frames_of(run, rate, @sample_rate)
  proof vouches_for_more(@history + breaks, frames)
  proof confirms_more(@history, breaks, frames)
  proof marks_more(@history, breaks, frames)
  proof names_more(@history, breaks, frames)
  proof judges_more(@history, breaks, frames)

  @last = frame_of(run[run.size - 1], rate, @sample_rate)
  @history = proof_only(@history + breaks + frames)
  breaks + frames
}

// Returns the gap and the jump that lie between the last frame and this one, where there are any.
fn Timeline.breaks_before(self, next: Sighting, rate: Rate?) -> List<Event> {
  proved require @reported_to() <= next.start
  claim covers(result, @reported_to(), next.start)
  claim every event in result { event is not :frame(_) }
  claim every i, event in result {
    if event is :jump(_) { i == result.size - 1 }
  }

  claim leads_up_to(@last, result, frame_of(next, rate, @sample_rate))
  claim if @last is some(last)
      and (if rate is some(known) { is_label(next.time, known) } else { true }) {
    fits_between(:frame(last), result, :frame(frame_of(next, rate, @sample_rate)))
  }

  var events = @gap_up_to(next.start)
  if @jump_to(next, rate) is some(jump) { events.push(:jump(jump)) }
  events
}

// Reports a frame if it carries on from the last one, and otherwise returns none.
pub fn Timeline.add_if_next(edit self, sighting: Sighting) -> Event? {
  claim if result is some(event) {
    identical(@history, old @history + [event]) and @reported_to() == sighting.end
  } else {
    identical(self, old self)
  }

  last = try @last
  rate = try last.rate
  if not last.sighting().leads_to(sighting, rate) { return none }
  proof next_plays_on(last.sighting(), sighting, rate)

  frame = frame_of(sighting, rate, @sample_rate)
  @last = frame
  @history = proof_only(@history + [Event.frame(frame)])
  :frame(frame)
}

// Returns the jump from the last frame to this one, or none if they could be one recording. Where
// neither side has shown its rate, any rate will do.
pub fn Timeline.jump_to(self, next: Sighting, next_rate: Rate?) -> Jump? {
  proved require @reported_to() <= next.start

  last = try @last
  fits = Rate.all.any(rate => {
    is_possible = (last.rate else rate) == rate and (next_rate else rate) == rate
    is_possible and is_continuous(last.sighting(), next, rate)
  })

  if fits { none } else { Jump { sample: next.start, from: last.time, to: next.time } }
}

// Returns the gap between the last frame and this sample, if there is one.
pub fn Timeline.gap_up_to(self, end: Size) -> List<Event> {
  if @reported_to() < end { [:gap(Gap { start: @reported_to(), end })] } else { [] }
}

fn frames_of(run: [Sighting], rate: Rate?, sample_rate: SampleRate) -> List<Event> {
  proved require run.size >= min_run and is_run(run, 0) and counts_in_order(run, rate)
  claim result.size == run.size
  claim every i, event in result {
    identical(event, :frame(frame_of(run[i], rate, sample_rate)))
  }

  claim every i in 0..result.size - 1 { is_pair(result, i) }
  claim covers(result, run[0].start, run[run.size - 1].end) and vouches_for_frames(result)

  run.map(sighting => Event.frame(frame_of(sighting, rate, sample_rate)))
}

fn frame_of(sighting: Sighting, rate: Rate?, sample_rate: SampleRate) -> Frame {
  Sighting { time, direction, start, end } = sighting
  frames_per_second = F64(sample_rate) / F64(end - start)
  speed = rate.map(known => known.speed_at(frames_per_second))
  Frame { time, direction, start, end, frames_per_second, rate, speed }
}

pub fn Frame.sighting(self) -> Sighting {
  // The rules see frames through this.
  claim result.time == @time and result.direction == @direction
  claim result.start == @start and result.end == @end

  Sighting { time: @time, direction: @direction, start: @start, end: @end }
}

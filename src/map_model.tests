// A slow, plain model of the map, written from its rules in README.md and NOTES.md. It counts frame
// by frame, and calls none of the library's code.

import ./counting { Rate, Time }
import ./fixtures { at, times_from }
import ./framer { Direction }
import ./place_index { Place }
import ./recording_map { Instant }
import ./segment { Segment }
import ./span { Source }
import ./standard { Standard }
import ./timeline { Event, Frame }

// The answer for each sample, and each place with its time, in order.
pub data Model {
  segments: List<Segment> = [],
  instants: List<Instant?>,
  places: List<(Time, Place)> = [],
}

pub fn model_of(events: [Event], sample_rate: Int, sample_count: Size) -> Model {
  var model = Model { instants: List.filled(sample_count, none) }
  var frames = List<Frame>(), missing = 0
  for i, event in events {
    if event is :frame(frame) {
      model.mark(frame, frame.time, frame.start, frame.end, :read)
      frames.push(frame)
    } else if event is :gap(_) {
      before = frame_at(events, i - 1)
      after = frame_at(events, i + 1)
      if i == 0 and after is some(first) { model.mark_before(first) }
      if i == events.size - 1 and before is some(last) { model.mark_after(last) }
      if before is some(a) and after is some(b) and bridged_by(events, i) is some(count) {
        model.mark_between(a, b, count)
        missing += count
        continue
      }
    }

    goes_on =
      event is :frame(a) and (frame_at(events, i + 1)?.direction else a.direction) == a.direction
    if not frames.is_empty() and (not goes_on or i == events.size - 1) {
      model.segments.push(segment_of(frames, missing, sample_rate))
      (frames, missing) = ([], 0)
    }
  }

  model
}

fn frame_at(events: [Event], i: Int) -> Frame? {
  if events.get(i) is some(:frame(frame)) { frame } else { none }
}

fn bridged_by(events: [Event], gap_index: Int) -> Int? {
  (a, b) = (try frame_at(events, gap_index - 1), try frame_at(events, gap_index + 1))
  if a.direction != b.direction or a.rate != b.rate { return none }

  rate = try a.rate
  var time = next_played(a.time, rate, a.direction)
  for missing in 1..=250 {
    time = next_played(time, rate, a.direction)
    fills = [-1, 1].all(side => [1, 2].any(steps_out => {
      like = frame_at(events, gap_index + side * steps_out) else never
      length = like.end - like.start
      F64((missing * length - (b.start - a.end)).abs()) <= F64(length) / 4.0
    }))

    if time == b.time and fills { return missing }
  }

  none
}

fn segment_of(frames: [Frame], frames_missing: Size, sample_rate: Int) -> Segment {
  (first, last) = (frames[0], frames[frames.size - 1])
  mean = F64(frames.size * sample_rate) / F64(frames.sum(frame => frame.end - frame.start))
  standards: List<(Standard, Rate, F64)> = [
    (:fps23976, :fps24, 24.0 / 1.001),
    (:fps24, :fps24, 24.0),
    (:fps25, :fps25, 25.0),
    (:fps2997, :fps30, 30.0 / 1.001),
    (:fps30, :fps30, 30.0),
    (:fps2997_drop, :fps2997_drop, 30.0 / 1.001),
    (:fps30_drop, :fps2997_drop, 30.0),
  ]
  named = standards.first_where(((_, rate, pace)) => {
    frames.size >= 24 and first.rate == rate and (mean / pace - 1.0).abs() <= 0.0003
  })

  Segment {
    first: first.time,
    last: last.time,
    start: first.start,
    end: last.end,
    direction: first.direction,
    rate: first.rate,
    is_rate_given: frames.all(frame => frame.is_rate_given),
    frames_read: frames.size,
    frames_missing,
    frames_per_second: mean,
    standard: named.map(row => row.0),
  }
}

fn Model.mark_between(edit self, a: Frame, b: Frame, missing: Int) {
  rate = a.rate else return
  share = F64(b.start - a.end)
  edges =
    List.filled_by(missing + 1, i => (share * F64(i) / F64(missing)).floor().to_int() else never)
  var time = a.time
  for i in 0..missing {
    time = next_played(time, rate, a.direction)
    @mark(a, time, a.end + edges[i], a.end + edges[i + 1], :estimated)
  }
}

fn Model.mark_before(edit self, first: Frame) {
  rate = first.rate else return
  length = first.end - first.start
  var time = first.time
  for i in 1..=25 {
    time = next_played(time, rate, opposite(first.direction))
    @mark(first, time, first.start - i * length, first.end - i * length, :estimated)
  }

  @places.reverse()
}

fn Model.mark_after(edit self, last: Frame) {
  rate = last.rate else return
  length = last.end - last.start
  var time = last.time
  for i in 1..=25 {
    time = next_played(time, rate, last.direction)
    @mark(last, time, last.start + i * length, last.end + i * length, :estimated)
  }
}

// Gives a time to those of these samples that are in the recording.
fn Model.mark(edit self, like: Frame, time: Time, start: Int, end: Int, source: Source) {
  samples = List.filled_by(end - start, i => start + i).filter(at => 0 <= at < @instants.size)
  count = like.rate.map(rate => count_from_midnight(time, rate))
  for sample in samples {
    played = if like.direction is :forward { sample - start } else { end - 1 - sample }
    @instants[sample] = Instant { time, fraction: F64(played) / F64(end - start), count, source }
  }

  if samples.first() is some(first) {
    @places.push((time, Place { start: first, end: first + samples.size, source }))
  }
}

fn numbers_in_a_second(rate: Rate) -> Int {
  if rate is :fps24 { 24 } else if rate is :fps25 { 25 } else { 30 }
}

fn count_from_midnight(time: Time, rate: Rate) -> Int {
  minutes = time.hours * 60 + time.minutes
  var count = (minutes * 60 + time.seconds) * numbers_in_a_second(rate) + time.frames
  for minute in 1..=minutes {
    if time.is_drop_frame and minute % 10 != 0 { count -= 2 }
  }

  count
}

pub fn opposite(way: Direction) -> Direction {
  if way is :forward { :reverse } else { :forward }
}

// Returns the time that's played after this one.
pub fn next_played(time: Time, rate: Rate, way: Direction) -> Time {
  if way is :forward { return times_from(time, 2, rate)[1] }

  second = ((time.hours * 60 + time.minutes) * 60 + time.seconds + 86_399) % 86_400
  lead_up = times_from(at(second / 3600, second / 60 % 60, second % 60, 20), 41, rate)
  lead_up[(lead_up.find(time) else never) - 1]
}

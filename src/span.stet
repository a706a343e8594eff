// The frames that the map knows: those that were read, and those that are estimated in gaps.

import ./counting { Rate, Time }
import ./framer { Direction }
import ./segment { Missing, max_missing }
import ./timeline { Frame }

// Whether a frame was read from the audio, or estimated from the frames near it.
pub type Source = read | estimated

// At either end of the recording, an estimate may reach outside it by less than a frame.
type Boundary = Int where -(1 << 56) <= it <= 1 << 57

// One frame, which covers the samples in `start..end`.
pub data Span {
  time: Time,
  rate: Rate?,
  direction: Direction,
  source: Source,
  start: Boundary,
  end: Boundary,
} where start < end

pub spec fn Span.has(self, sample: Int) -> Bool { @start <= sample < @end }

// The spans are in order and don't overlap, and each has some of the samples in `start..end`.
pub spec fn lie_in_order(spans: [Span], start: Int, end: Int) -> Bool {
  (every span in spans { start < span.end and span.start < end })
    and (every j in 0..spans.size {
      every i in 0..j { spans[i].end <= spans[j].start }
    })
}

// An estimate at either end of the recording goes no further than this from a frame that was read.
const max_outward = 25

// How many frames later in the audio an estimate is than the frame that it's counted from.
type Steps = Int where -max_outward <= it <= max_missing

// The spans are all estimates, and lie in order within `start..end`.
spec fn are_estimates_in(spans: [Span], start: Int, end: Int) -> Bool {
  lie_in_order(spans, start, end) and every span in spans {
    span.source is :estimated and start <= span.start and span.end <= end
  }
}

pub fn span_of(frame: Frame) -> Span {
  Frame { time, rate, direction, start, end, .. } = frame
  Span { time, rate, direction, source: :read, start, end }
}

// Returns the frames of a bridged gap, which runs from the end of `before` up to `end`.
pub fn spans_between(before: Frame, missing: Missing, end: Size) -> List<Span> {
  proved require before.end + missing <= end
  claim are_estimates_in(result, before.end, end)
  claim if before.rate is none or missing == 0 { result.is_empty() }

  rate = before.rate else return []
  List.filled_by(missing, i => {
    start = boundary(before.end, end, i, missing)
    estimate(before, rate, i + 1, start, boundary(before.end, end, i + 1, missing))
  })
}

// Returns where this share begins, when `count` frames share a gap evenly.
fn boundary(start: Size, end: Size, index: Int, count: Missing) -> Int {
  proved require 0 <= index <= count and 0 < count <= end - start
  claim start <= result <= end

  start + Int(i128(end - start) * index / count)
}

// Returns the frames that lead up to the recording's first.
pub fn spans_before(first: Frame) -> List<Span> {
  claim lie_in_order(result, 0, first.start)
  claim every span in result {
    first.rate is not none and span.source is :estimated and span.end <= first.start
  }

  rate = first.rate else return []
  length = first.end - first.start
  count = min(first.start.ceil_div(length), max_outward)
  List.filled_by(count, i => counted_from(first, rate, i - count))
}

// Returns the frames that follow the recording's last.
pub fn spans_after(last: Frame, sample_count: Size) -> List<Span> {
  proved require last.end <= sample_count
  claim lie_in_order(result, last.end, sample_count)
  claim every span in result {
    last.rate is not none and span.source is :estimated and last.end <= span.start
  }

  rate = last.rate else return []
  length = last.end - last.start
  count = min((sample_count - last.end).ceil_div(length), max_outward)
  List.filled_by(count, i => counted_from(last, rate, i + 1))
}

// Returns the frame that's this many later in the audio, if play is steady.
fn counted_from(frame: Frame, rate: Rate, steps: Steps) -> Span {
  proved require 0 < frame.end + steps * (frame.end - frame.start)
  proved require frame.start + steps * (frame.end - frame.start) < 1 << 56

  shift = steps * (frame.end - frame.start)
  estimate(frame, rate, steps, frame.start + shift, frame.end + shift)
}

fn estimate(from: Frame, rate: Rate, steps: Steps, start: Boundary, end: Boundary) -> Span {
  proved require start < end

  count = if from.direction is :forward { steps } else { -steps }
  time = from.time.moved_by(i32(count), rate)
  Span { time, rate, direction: from.direction, source: :estimated, start, end }
}

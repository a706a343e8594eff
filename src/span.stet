// The frames that the map knows: those that were read, and those that are estimated in gaps.

import ./counting { Rate, Time }
import ./framer { Direction }
import ./segment { Missing }
import ./timeline { Frame }

// Whether a frame was read from the audio, or estimated from the frames near it.
pub type Source = read | estimated

// At either end of the recording, an estimate may reach outside it by less than a frame.
type Boundary = Int where -(1 << 56) <= it <= 1 << 57

// One frame, which covers the samples in `start..end`.
pub data Span {
  time: Time,
  rate: Rate?,
  direction: Direction,
  source: Source,
  start: Boundary,
  end: Boundary,
} where start < end

pub spec fn Span.has(self, sample: Int) -> Bool { @start <= sample < @end }

// The spans are in order and don't overlap, and each has some of the samples in `start..end`.
pub spec fn lie_in_order(spans: [Span], start: Int, end: Int) -> Bool {
  (every span in spans { start < span.end and span.start < end })
    and (every j in 0..spans.size {
      every i in 0..j { spans[i].end <= spans[j].start }
    })
}

// An estimate at either end of the recording goes no further than this from a frame that was read.
const max_outward = 25

pub fn span_of(frame: Frame) -> Span {
  Frame { time, rate, direction, start, end, .. } = frame
  Span { time, rate, direction, source: :read, start, end }
}

// Returns the frames of a bridged gap, which runs from the end of `before` up to `end`.
pub fn spans_between(before: Frame, missing: Missing, end: Size) -> List<Span> {
  rate = before.rate else return []
  List.filled_by(missing, i => {
    start = boundary(before.end, end, i, missing)
    estimate(before, rate, i32(i + 1), start, boundary(before.end, end, i + 1, missing))
  })
}

// Returns where this share begins, when `count` frames share a gap evenly.
fn boundary(start: Size, end: Size, index: Int, count: Missing) -> Int {
  start + Int(i128(end - start) * index / count)
}

// Returns the frames that lead up to the recording's first.
pub fn spans_before(first: Frame) -> List<Span> {
  rate = first.rate else return []
  length = first.end - first.start
  count = min(first.start.ceil_div(length), max_outward)
  List.filled_by(count, i => counted_from(first, rate, i32(i - count)))
}

// Returns the frames that follow the recording's last.
pub fn spans_after(last: Frame, sample_count: Size) -> List<Span> {
  rate = last.rate else return []
  length = last.end - last.start
  count = min((sample_count - last.end).ceil_div(length), max_outward)
  List.filled_by(count, i => counted_from(last, rate, i32(i + 1)))
}

// Returns the frame that's this many later in the audio, if play is steady.
fn counted_from(frame: Frame, rate: Rate, steps: i32) -> Span {
  shift = steps * (frame.end - frame.start)
  estimate(frame, rate, steps, frame.start + shift, frame.end + shift)
}

fn estimate(from: Frame, rate: Rate, steps: i32, start: Int, end: Int) -> Span {
  time = from.time.moved_by(if from.direction is :forward { steps } else { -steps }, rate)
  Span { time, rate, direction: from.direction, source: :estimated, start, end }
}

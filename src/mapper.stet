// Builds the map of a recording from its events.

import ./map_rules { are_honest, end_of_all }
import ./recording_map { RecordingMap }
import ./rules {
  covers, end_of, frame_before, keeps_gaps_whole, names_both_sides, start_of, vouches_for_frames,
}
import ./segment { OpenSegment, Segment, Side, missing_between }
import ./span { Span, lie_in_order, span_of, spans_after, spans_before, spans_between }
import ./timeline { Event, Frame, SampleRate }

pub type Mapper {
  sample_rate: SampleRate,
  segments: List<Segment> = [],
  spans: List<Span> = [],
  // This is none before the first frame, and after a jump.
  open: OpenSegment? = none,
  // Every event so far. Only the claims have this, so it takes no memory.
  pub readonly history: ProofOnly<List<Event>> = proof_only([]),
}
  claim lie_in_order(@spans, 0, end_of_all(@history))
  claim are_honest(@spans, @history)
  claim every i in 0..@history.size - 1 { end_of(@history[i]) <= mapped_to(@history) }
  claim mapped_to(@history) <= end_of_all(@history)
  claim every span in @spans { span.end <= mapped_to(@history) }
  claim if @spans.is_empty() { @history is [] | [:gap(_)] }
  claim if @open is some(open) {
    identical(frame_before(@history, @history.size), open.last())
      and open.last().end == mapped_to(@history)
  }

// Nothing is estimated in a gap until what follows it is known.
spec fn mapped_to(events: [Event]) -> Int {
  if events.last() is some(:gap(gap)) { gap.start } else { end_of_all(events) }
}

// This is all that the mapper relies on, of the rules that events keep. Frames come three at a time
// after a gap, so the one that's next out from it is never left for a later call.
spec fn is_well_formed(events: [Event]) -> Bool {
  covers(events, 0, end_of_all(events))
    and keeps_gaps_whole(events)
    and names_both_sides(events)
    and vouches_for_frames(events)
}

spec fn may_come_next(events: [Event], next: Event) -> Bool {
  start_of(next) == end_of_all(events) and match next {
    :frame(_) => true
    :gap(gap) => gap.start < gap.end and events.last() is not some(:gap(_))
    :jump(_) => frame_before(events, events.size) is not none
  }
}

pub fn Mapper.new(sample_rate: SampleRate) -> Mapper { Mapper { sample_rate } }

// Takes the recording's next events.
pub fn Mapper.add(edit self, events: [Event]) {
  proved require is_well_formed(@history + events)
  claim identical(@history, old @history + events)

  for index, event in events {
    invariant identical(@history, old @history + events[..index])

    if event is :frame(frame) {
      next_out = if events.get(index + 1) is some(:frame(next)) { some(next) } else { none }
      @add_frame(Side { nearest: frame, next_out })
    } else {
      @add_gap_or_jump(event)
    }
  }
}

// What a gap holds depends on the frames after it, so only a jump changes anything yet.
fn Mapper.add_gap_or_jump(edit self, event: Event) {
  proved require event is not :frame(_) and may_come_next(@history, event)
  claim identical(@history, old @history + [event])

  if event is :jump(_) { @close_segment() }
  @history = proof_only(@history + [event])
}

// Adds the nearest frame of this side, and bridges any gap before it that fits.
fn Mapper.add_frame(edit self, after: Side) {
  proved require after.nearest.start == end_of_all(@history)
  claim identical(@history, old @history + [Event.frame(after.nearest)])

  frame = after.nearest
  if edit @open is some(open) and missing_between(open.ending, after) is some(missing) {
    @spans.append(spans_between(open.last(), missing, frame.start))
    open.add(frame, missing)
  } else {
    @close_segment()
    if @spans.is_empty() { @spans.append(spans_before(frame)) }
    @open = OpenSegment(frame)
  }

  @spans.push(span_of(frame))
  @history = proof_only(@history + [Event.frame(frame)])
}

fn Mapper.close_segment(edit self) {
  if @open.take() is some(open) { @segments.push(open.closed(@sample_rate)) }
}

// Returns the map, when the audio has ended after this many samples.
pub fn Mapper.finish(take self, sample_count: Size) -> RecordingMap {
  proved require sample_count == end_of_all(@history)
  claim result.sample_count == sample_count and are_honest(result.spans, old @history)

  closing = if @open is some(open) { spans_after(open.last(), sample_count) } else { [] }
  @close_segment()
  Mapper { segments, spans, .. } = take self
  RecordingMap(sample_count, segments, spans + closing)
}

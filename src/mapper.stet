// Builds the map of a recording from its events.

import ./recording_map { RecordingMap }
import ./segment { OpenSegment, Segment, missing_between }
import ./span { Span, span_of, spans_after, spans_before, spans_between }
import ./timeline { Event, Frame, SampleRate }

pub type Mapper {
  sample_rate: SampleRate,
  segments: List<Segment> = [],
  spans: List<Span> = [],
  // This is none before the first frame, and after a jump.
  open: OpenSegment? = none,
}

pub fn Mapper.new(sample_rate: SampleRate) -> Mapper { Mapper { sample_rate } }

// Takes the recording's next events.
pub fn Mapper.add(edit self, events: [Event]) {
  for event in events {
    match event {
      :frame(frame) => @add_frame(frame)
      :gap(_) => {}  // What a gap holds depends on the frame after it.
      :jump(_) => @close_segment()
    }
  }
}

fn Mapper.add_frame(edit self, frame: Frame) {
  if @spans.is_empty() { @spans.append(spans_before(frame)) }

  if edit @open is some(open) and missing_between(open.last, frame) is some(missing) {
    @spans.append(spans_between(open.last, missing, frame.start))
    open.add(frame, missing)
  } else {
    @close_segment()
    @open = OpenSegment(frame)
  }

  @spans.push(span_of(frame))
}

fn Mapper.close_segment(edit self) {
  if @open.take() is some(open) { @segments.push(open.closed(@sample_rate)) }
}

// Returns the map, when the audio has ended after this many samples.
pub fn Mapper.finish(take self, sample_count: Size) -> RecordingMap {
  if @open is some(open) { @spans.append(spans_after(open.last, sample_count)) }
  @close_segment()
  RecordingMap(sample_count, @segments, @spans)
}

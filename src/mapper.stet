// Builds the map of a recording from its events.

import ./recording_map { RecordingMap }
import ./segment { OpenSegment, Segment, missing_between }
import ./timeline { Event, Frame, SampleRate }

pub type Mapper {
  sample_rate: SampleRate,
  segments: List<Segment> = [],
  // This is none before the first frame, and after a jump.
  open: OpenSegment? = none,
}

pub fn Mapper.new(sample_rate: SampleRate) -> Mapper { Mapper { sample_rate } }

// Takes the recording's next events.
pub fn Mapper.add(edit self, events: [Event]) {
  for event in events {
    match event {
      :frame(frame) => @add_frame(frame)
      :gap(_) => {}  // What a gap holds depends on the frame after it.
      :jump(_) => @close_segment()
    }
  }
}

fn Mapper.add_frame(edit self, frame: Frame) {
  if edit @open is some(open) and missing_between(open.last, frame) is some(missing) {
    open.add(frame, missing)
  } else {
    @close_segment()
    @open = OpenSegment(frame)
  }
}

fn Mapper.close_segment(edit self) {
  if @open.take() is some(open) { @segments.push(open.closed(@sample_rate)) }
}

pub fn Mapper.finish(take self) -> RecordingMap {
  @close_segment()
  RecordingMap(@segments)
}

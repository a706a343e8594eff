// Answers questions about a finished recording.

import ./segment { Segment }

// The map of a finished recording.
pub type RecordingMap { segment_list: List<Segment> }

pub fn RecordingMap.new(take segments: List<Segment>) -> RecordingMap {
  RecordingMap { segment_list: segments }
}

// Returns the segments, in the order of the audio. Each reported frame is in just one.
export fn RecordingMap.segments(self) -> [Segment] { @segment_list }

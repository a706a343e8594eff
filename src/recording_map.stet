// Answers questions about a finished recording.

import ./counting { FrameNumber, Hour, Minute, Second, Time }
import ./place_index { Place, PlaceIndex }
import ./segment { Segment }
import ./span { Source, Span, lie_in_order }

// The time at one sample.
pub data Instant {
  time: Time,
  // How far through that frame's time the sample lies, from 0 up to 1, in either direction of play.
  fraction: F64,
  // How many frames come between midnight and this one. This is none without a rate.
  count: Int?,
  source: Source,
}

// The map of a finished recording.
pub type RecordingMap {
  pub readonly sample_count: Size,
  segment_list: List<Segment>,
  // These are in the order of the audio.
  pub readonly spans: List<Span>,
  index: PlaceIndex,
}
  claim lie_in_order(@spans, 0, @sample_count)
  claim @index.is_of(@spans, @sample_count)

pub fn RecordingMap.new(
  sample_count: Size,
  take segments: List<Segment>,
  take spans: List<Span>,
) -> RecordingMap {
  proved require lie_in_order(spans, 0, sample_count)
  claim result.spans == spans and result.sample_count == sample_count

  index = PlaceIndex(spans, sample_count)
  RecordingMap { sample_count, segment_list: segments, spans, index }
}

// Returns the segments, in the order of the audio. Each reported frame is in just one.
export fn RecordingMap.segments(self) -> [Segment] {
  claim never panics

  @segment_list
}

// Returns the time at any sample, or none if it's unknown.
export fn RecordingMap.time_at(self, sample: Int) -> Instant? {
  claim (result is not none)
    == (0 <= sample < @sample_count and any span in @spans { span.has(sample) })
  claim every span in @spans {
    if result is some(instant) and span.has(sample) {
      instant.time == span.time and instant.source == span.source
    }
  }

  claim never panics
  claim terminates

  if not 0 <= sample < @sample_count { return none }

  span = try @spans.get(@spans.partition_point(span => span.end <= sample))
  if span.start <= sample { instant_in(span, sample) } else { none }
}

fn instant_in(span: Span, sample: Int) -> Instant {
  require span.start <= sample < span.end

  played = if span.direction is :forward { sample - span.start } else { span.end - 1 - sample }
  Instant {
    time: span.time,
    fraction: F64(played) / F64(span.end - span.start),
    count: span.rate.map(rate => span.time.position(rate)),
    source: span.source,
  }
}

// Returns every place that has this time, in the order of the audio. It takes any numbers, where a
// Time that was out of range would stop the call.
export fn RecordingMap.places_of(
  self,
  hours: Int,
  minutes: Int,
  seconds: Int,
  frames: Int,
  is_drop_frame: Bool,
) -> List<Place> {
  claim every i in 1..result.size { result[i - 1].end <= result[i].start }
  claim never panics
  claim terminates

  @index.find(Time {
    hours: Hour.of(hours) else return [],
    minutes: Minute.of(minutes) else return [],
    seconds: Second.of(seconds) else return [],
    frames: FrameNumber.of(frames) else return [],
    is_drop_frame,
  })
}

// A sample has a time exactly when it's in one of that time's places, and then they agree on
// whether it was read.
pub proof fn answers_agree(map: RecordingMap, sample: Int, time: Time, source: Source) {
  spec places =
    map.places_of(time.hours, time.minutes, time.seconds, time.frames, time.is_drop_frame)
  claim (map.time_at(sample) is some(instant) and instant.time == time and instant.source == source)
    == any place in places { place.has(sample) and place.source == source }
}

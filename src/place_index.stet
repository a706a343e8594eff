// Finds the places that have a time, however many segments there are.

import ./counting { Time }
import ./span { Source, Span }

// The samples from `start` up to `end` are one frame, or as much of it as the recording holds.
pub data Place { start: Size, end: Size, source: Source }

type Entry { key: Int, place: Place }

pub type PlaceIndex {
  // These are in the order of their keys. The sort is stable, so ties are in the order of the
  // audio.
  entries: List<Entry>,
}

pub fn PlaceIndex.new(spans: [Span], sample_count: Size) -> PlaceIndex {
  var entries =
    spans.map(span => Entry { key: key_of(span.time), place: trimmed(span, sample_count) })
  entries.sort_by_int(entry => entry.key)
  PlaceIndex { entries }
}

pub fn PlaceIndex.find(self, time: Time) -> List<Place> {
  key = key_of(time)
  first = @entries.partition_point(entry => entry.key < key)
  end = @entries.partition_point(entry => entry.key <= key)
  @entries[first..end].map(entry => entry.place)
}

// Each label has a key of its own. A count from midnight wouldn't do, since it needs a rate, and
// gives a label that doesn't exist the count of one that does.
fn key_of(time: Time) -> Int {
  seconds = (time.hours * 60 + time.minutes) * 60 + time.seconds
  (seconds * 30 + time.frames) * 2 + Int(time.is_drop_frame)
}

fn trimmed(span: Span, sample_count: Size) -> Place {
  Place { start: max(span.start, 0), end: min(span.end, sample_count), source: span.source }
}

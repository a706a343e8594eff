// Finds the places that have a time, however many segments there are.

import ./counting { Time }
import ./span { Source, Span, lie_in_order }

// The samples from `start` up to `end` are one frame, or as much of it as the recording holds.
pub data Place { start: Size, end: Size, source: Source }

pub spec fn Place.has(self, sample: Int) -> Bool { @start <= sample < @end }

pub spec fn is_place_of(place: Place, span: Span, sample_count: Int) -> Bool {
  place.start == max(span.start, 0)
    and place.end == min(span.end, sample_count)
    and place.source == span.source
}

type Entry { key: Int, place: Place }

pub type PlaceIndex {
  // These are in the order of their keys. The sort is stable, so ties are in the order of the
  // audio.
  entries: List<Entry>,
}
  claim every j in 0..@entries.size {
    every i in 0..j { comes_before(@entries[i], @entries[j]) }
  }

spec fn comes_before(a: Entry, b: Entry) -> Bool {
  a.key < b.key or (a.key == b.key and a.place.end <= b.place.start)
}

pub spec fn PlaceIndex.lists(self, time: Time, place: Place) -> Bool {
  any entry in @entries { entry.key == key_of(time) and entry.place == place }
}

// It has each span's place under that span's time, and nothing else.
pub spec fn PlaceIndex.is_of(self, spans: [Span], sample_count: Size) -> Bool {
  (every span in spans {
    any entry in @entries { is_entry_of(entry, span, sample_count) }
  })
    and (every entry in @entries {
      any span in spans { is_entry_of(entry, span, sample_count) }
    })
}

spec fn is_entry_of(entry: Entry, span: Span, sample_count: Size) -> Bool {
  entry.key == key_of(span.time) and is_place_of(entry.place, span, sample_count)
}

pub fn PlaceIndex.new(spans: [Span], sample_count: Size) -> PlaceIndex {
  proved require lie_in_order(spans, 0, sample_count)
  claim result.is_of(spans, sample_count)

  var entries =
    spans.map(span => Entry { key: key_of(span.time), place: trimmed(span, sample_count) })
  entries.sort_by_int(entry => entry.key)
  PlaceIndex { entries }
}

pub fn PlaceIndex.find(self, time: Time) -> List<Place> {
  claim every place in result { @lists(time, place) }
  claim every entry in @entries {
    if entry.key == key_of(time) { result.has(entry.place) }
  }

  claim every i in 1..result.size { result[i - 1].end <= result[i].start }

  key = key_of(time)
  first = @entries.partition_point(entry => entry.key < key)
  end = @entries.partition_point(entry => entry.key <= key)
  @entries[first..end].map(entry => entry.place)
}

// Each label has a key of its own. A count from midnight wouldn't do, since it needs a rate, and
// gives a label that doesn't exist the count of one that does.
fn key_of(time: Time) -> Int {
  seconds = (time.hours * 60 + time.minutes) * 60 + time.seconds
  (seconds * 30 + time.frames) * 2 + Int(time.is_drop_frame)
}

fn trimmed(span: Span, sample_count: Size) -> Place {
  proved require 0 < span.end and span.start < sample_count

  Place { start: max(span.start, 0), end: min(span.end, sample_count), source: span.source }
}

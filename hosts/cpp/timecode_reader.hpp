// C++17 classes around the library's C interface. timecode.h describes the events and the answers.
#pragma once

#include <algorithm>
#include <cstdio>
#include <memory>
#include <optional>
#include <stdexcept>
#include <string>
#include <utility>
#include <vector>

// Otherwise the C types are hidden, and GCC warns about every class that holds one.
#ifndef STET_HIDES_NOTHING
#define STET_HIDES_NOTHING
#endif
#include "timecode.h"

namespace timecode {

using Event = timecode_Event;
using Frame = timecode_Frame;
using Instant = timecode_Instant;
using Place = timecode_Place;
using Segment = timecode_Segment;
using Time = timecode_Time;

namespace detail {

struct Drop {
  void operator()(timecode_Reader *reader) const {
    timecode_drop_Reader(reader);
    delete reader;
  }
  void operator()(timecode_MappingReader *reader) const {
    timecode_drop_MappingReader(reader);
    delete reader;
  }
  void operator()(timecode_RecordingMap *map) const {
    timecode_drop_RecordingMap(map);
    delete map;
  }
  void operator()(timecode_EventList *list) const { timecode_drop_EventList(list); }
  void operator()(timecode_PlaceList *list) const { timecode_drop_PlaceList(list); }
};

template <typename Value>
using Owner = std::unique_ptr<Value, Drop>;

// It takes a double so that a rate such as 24.975 is refused, and not cut down to 24 on the way in.
inline timecode_IntOrNone checked_project_rate(std::optional<double> rate) {
  if (!rate) return {false, 0};
  if (rate != 24 && rate != 25 && rate != 30) throw std::invalid_argument("the project rate must be 24, 25 or 30");
  return {true, int64_t(*rate)};
}

template <typename Handle>
Owner<Handle> open(void (*build)(int64_t, timecode_IntOrNone, Handle *), int64_t sample_rate,
                   std::optional<double> project_rate) {
  if (sample_rate < 1) throw std::invalid_argument("the sample rate must be positive");
  const timecode_IntOrNone checked = checked_project_rate(project_rate);

  // Nothing may throw between these two lines, or the owner would drop a handle that isn't built.
  Owner<Handle> handle(new Handle);
  build(sample_rate, checked, handle.get());
  return handle;
}

template <typename Handle>
void require_open(const Owner<Handle> &handle) {
  if (!handle) throw std::logic_error("the reader has finished");
}

// Copies a list that the library made, and frees it.
template <typename List>
auto to_vector(List list) {
  Owner<List> owner(&list);
  return std::vector(list.data, list.data + list.size);
}

}  // namespace detail

// Reads the timecode in one channel of one recording. Use it from one thread at a time.
class Reader {
 public:
  // A project rate is 24, 25 or 30. It's given to each frame that doesn't show a rate of its own,
  // unless a frame in the same stretch has a number that's too high for it.
  explicit Reader(int64_t sample_rate, std::optional<double> project_rate = std::nullopt)
      : handle_(detail::open(timecode_Reader_new, sample_rate, project_rate)) {}

  // Takes the next block of samples, and returns the events that are now settled.
  std::vector<Event> feed(const float *samples, size_t count) {
    detail::require_open(handle_);
    return detail::to_vector(timecode_Reader_feed(handle_.get(), {samples, count}));
  }

  // Ends the recording, and returns the rest of its events. The reader can't be used afterward.
  std::vector<Event> finish() {
    detail::require_open(handle_);
    // The call frees what the handle holds, so only the handle's own memory is left to delete.
    std::unique_ptr<timecode_Reader> taken(handle_.release());
    return detail::to_vector(timecode_Reader_finish({taken.get()}));
  }

 private:
  detail::Owner<timecode_Reader> handle_;
};

// The map of a finished recording. It never changes, so copies share it, and so may threads.
class Map {
 public:
  // Declaring these makes a move a copy, so there's never an empty Map for a question to crash on.
  Map(const Map &) = default;
  Map &operator=(const Map &) = default;

  // Returns the segments, in the order of the audio.
  std::vector<Segment> segments() const {
    timecode_SegmentSlice segments = timecode_RecordingMap_segments(handle_.get());
    // With the constructor that takes a range, GCC 12 gives callers a false warning about freeing.
    std::vector<Segment> copied(segments.size);
    std::copy_n(segments.data, segments.size, copied.begin());
    return copied;
  }

  // Returns the time at any sample, or nothing if it's unknown.
  std::optional<Instant> time_at(int64_t sample) const {
    timecode_InstantOrNone instant = timecode_RecordingMap_time_at(handle_.get(), sample);
    if (!instant.is_some) return std::nullopt;
    return instant.value;
  }

  // Returns every place that has this time, in the order of the audio. One that can't exist has none.
  std::vector<Place> places_of(const Time &time) const {
    return detail::to_vector(timecode_RecordingMap_places_of(handle_.get(), time.hours, time.minutes, time.seconds,
                                                             time.frames, time.is_drop_frame));
  }

 private:
  friend class MappingReader;
  explicit Map(std::shared_ptr<const timecode_RecordingMap> handle) : handle_(std::move(handle)) {}

  std::shared_ptr<const timecode_RecordingMap> handle_;
};

// A Reader that also makes a map of the recording, and so grows with it.
class MappingReader {
 public:
  struct Finished {
    std::vector<Event> events;
    Map map;
  };

  explicit MappingReader(int64_t sample_rate, std::optional<double> project_rate = std::nullopt)
      : handle_(detail::open(timecode_MappingReader_new, sample_rate, project_rate)) {}

  // Takes the next block of samples, and returns the events that are now settled.
  std::vector<Event> feed(const float *samples, size_t count) {
    detail::require_open(handle_);
    return detail::to_vector(timecode_MappingReader_feed(handle_.get(), {samples, count}));
  }

  // Ends the recording, and returns the rest of its events and its map. The reader can't be used afterward.
  Finished finish() {
    detail::require_open(handle_);
    auto storage = std::make_unique<timecode_RecordingMap>();
    std::unique_ptr<timecode_MappingReader> taken(handle_.release());
    auto [events, built] = timecode_MappingReader_finish({taken.get()});
    *storage = built;
    detail::Owner<timecode_RecordingMap> map(storage.release());
    return {detail::to_vector(events), Map(std::move(map))};
  }

 private:
  detail::Owner<timecode_MappingReader> handle_;
};

// Writes a time as 01:02:03:04, or as 01:02:03;04 if it's drop-frame.
inline std::string to_string(const Time &time) {
  char text[48];
  std::snprintf(text, sizeof text, "%02d:%02d:%02d%c%02d", int(time.hours), int(time.minutes),
                int(time.seconds), time.is_drop_frame ? ';' : ':', int(time.frames));
  return text;
}

}  // namespace timecode

// A C++17 class around the library's C interface. timecode.h describes the events.
#pragma once

#include <cstdio>
#include <memory>
#include <stdexcept>
#include <string>
#include <vector>

// Otherwise the C types are hidden, and GCC warns about every class that holds one.
#ifndef STET_HIDES_NOTHING
#define STET_HIDES_NOTHING
#endif
#include "timecode.h"

namespace timecode {

using Event = timecode_Event;
using Frame = timecode_Frame;
using Time = timecode_Time;

// Reads the timecode in one channel of one recording. Use it from one thread at a time.
class Reader {
 public:
  explicit Reader(int64_t sample_rate) {
    if (sample_rate < 1) throw std::invalid_argument("the sample rate must be positive");
    handle_.reset(new timecode_Reader);
    timecode_Reader_new(sample_rate, handle_.get());
  }

  // Takes the next block of samples, and returns the events that are now settled.
  std::vector<Event> feed(const float *samples, size_t count) {
    require_open();
    return to_vector(timecode_Reader_feed(handle_.get(), {samples, count}));
  }

  // Ends the recording, and returns the rest of its events. The reader can't be used afterward.
  std::vector<Event> finish() {
    require_open();
    // The call frees what the handle holds, so only the handle's own memory is left to delete.
    std::unique_ptr<timecode_Reader> taken(handle_.release());
    return to_vector(timecode_Reader_finish({taken.get()}));
  }

 private:
  struct Drop {
    void operator()(timecode_Reader *reader) const {
      timecode_drop_Reader(reader);
      delete reader;
    }
    void operator()(timecode_EventList *list) const { timecode_drop_EventList(list); }
  };

  void require_open() const {
    if (!handle_) throw std::logic_error("the reader has finished");
  }

  static std::vector<Event> to_vector(timecode_EventList list) {
    std::unique_ptr<timecode_EventList, Drop> owner(&list);
    return std::vector<Event>(list.data, list.data + list.size);
  }

  std::unique_ptr<timecode_Reader, Drop> handle_;
};

// Writes a time as 01:02:03:04, or as 01:02:03;04 if it's drop-frame.
inline std::string to_string(const Time &time) {
  char text[48];
  std::snprintf(text, sizeof text, "%02d:%02d:%02d%c%02d", int(time.hours), int(time.minutes),
                int(time.seconds), time.is_drop_frame ? ';' : ':', int(time.frames));
  return text;
}

}  // namespace timecode

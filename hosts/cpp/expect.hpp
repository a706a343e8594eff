// Checks that the C++ tests share.
#pragma once

#include <cstdio>
#include <cstdlib>
#include <string>
#include <vector>

#include "timecode_reader.hpp"

// Names the case that's running, for a failure's message.
inline std::string current_case;

#define EXPECT(condition) ((condition) ? void() : fail(__FILE__, __LINE__, #condition))

inline void fail(const char *file, int line, const char *condition) {
  std::printf("%s:%d: failed: %s (%s)\n", file, line, condition, current_case.c_str());
  std::exit(1);
}

template <typename... Numbers>
inline void name_case(const char *name, Numbers... numbers) {
  current_case = name;
  ((current_case += " " + std::to_string(numbers)), ...);
}

template <typename Error, typename Call>
inline bool throws(Call call) {
  try {
    call();
  } catch (const Error &) {
    return true;
  }
  return false;
}

inline std::string describe(const std::vector<timecode::Event> &events) {
  using timecode::to_string;
  std::string text;
  for (const timecode::Event &event : events) {
    char line[200];
    if (event.kind == timecode_Event_frame) {
      const timecode::Frame &frame = event.frame;
      std::snprintf(line, sizeof line, "%s %d %lld %lld %a %d %d\n", to_string(frame.time).c_str(), frame.direction,
                    (long long)frame.start, (long long)frame.end, frame.speed.is_some ? frame.speed.value : 0,
                    frame.rate.is_some ? frame.rate.value : -1, frame.is_rate_given);
    } else if (event.kind == timecode_Event_gap) {
      std::snprintf(line, sizeof line, "gap %lld %lld\n", (long long)event.gap.start, (long long)event.gap.end);
    } else {
      std::snprintf(line, sizeof line, "jump %lld\n", (long long)event.jump.sample);
    }
    text += line;
  }
  return text;
}

inline bool is_given(const timecode::Frame &frame, timecode_Rate rate) {
  return frame.rate.is_some && frame.rate.value == rate && frame.is_rate_given;
}

inline bool is_learned(const timecode::Frame &frame, timecode_Rate rate) {
  return frame.rate.is_some && frame.rate.value == rate && !frame.is_rate_given;
}

inline bool has_no_rate(const timecode::Frame &frame) {
  return !frame.rate.is_some && !frame.speed.is_some && !frame.is_rate_given;
}

inline timecode::Segment only_segment(const timecode::Map &map) {
  EXPECT(map.segments().size() == 1);
  return map.segments()[0];
}

inline bool is_named(const timecode::Segment &segment, timecode_Standard standard) {
  return segment.standard.is_some && segment.standard.value == standard;
}

inline const char *name_of(timecode_Source source) { return source == timecode_Source_read ? "read" : "estimated"; }

// Describes the time at a sample, with its fraction to two places.
inline std::string at(const timecode::Map &map, int64_t sample) {
  const std::optional<timecode::Instant> instant = map.time_at(sample);
  if (!instant) return "unknown";

  char text[100];
  const std::string count = instant->count.is_some ? std::to_string(instant->count.value) : "none";
  std::snprintf(text, sizeof text, "%s at %.2f, count %s, %s", timecode::to_string(instant->time).c_str(),
                instant->fraction, count.c_str(), name_of(instant->source));
  return text;
}

inline std::string where(const timecode::Map &map, const timecode::Time &time) {
  std::string text;
  for (const timecode::Place &place : map.places_of(time)) {
    text += text.empty() ? "" : ", ";
    text += std::to_string(place.start) + " to " + std::to_string(place.end) + " " + name_of(place.source);
  }
  return text;
}

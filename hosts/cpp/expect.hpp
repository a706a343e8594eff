// Checks that the C++ tests share.
#pragma once

#include <cstdio>
#include <cstdlib>
#include <string>
#include <vector>

#include "timecode_reader.hpp"

// Names the case that's running, for a failure's message.
inline std::string current_case;

#define EXPECT(condition) ((condition) ? void() : fail(__FILE__, __LINE__, #condition))

inline void fail(const char *file, int line, const char *condition) {
  std::printf("%s:%d: failed: %s (%s)\n", file, line, condition, current_case.c_str());
  std::exit(1);
}

template <typename... Numbers>
inline void name_case(const char *name, Numbers... numbers) {
  current_case = name;
  ((current_case += " " + std::to_string(numbers)), ...);
}

template <typename Error, typename Call>
inline bool throws(Call call) {
  try {
    call();
  } catch (const Error &) {
    return true;
  }
  return false;
}

inline std::string describe(const std::vector<timecode::Event> &events) {
  using timecode::to_string;
  std::string text;
  for (const timecode::Event &event : events) {
    char line[200];
    if (event.kind == timecode_Event_frame) {
      const timecode::Frame &frame = event.frame;
      std::snprintf(line, sizeof line, "%s %d %lld %lld %a %d %d\n", to_string(frame.time).c_str(), frame.direction,
                    (long long)frame.start, (long long)frame.end, frame.speed.is_some ? frame.speed.value : 0,
                    frame.rate.is_some ? frame.rate.value : -1, frame.is_rate_given);
    } else if (event.kind == timecode_Event_gap) {
      std::snprintf(line, sizeof line, "gap %lld %lld\n", (long long)event.gap.start, (long long)event.gap.end);
    } else {
      std::snprintf(line, sizeof line, "jump %lld\n", (long long)event.jump.sample);
    }
    text += line;
  }
  return text;
}

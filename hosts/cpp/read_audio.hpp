// Runs generated audio through the library, for the C++ tests.
#pragma once

#include <functional>
#include <optional>
#include <vector>

#include "expect.hpp"
#include "test_signal.hpp"
#include "timecode_reader.hpp"

namespace test_signal {

// A recording's events, all in order and then by their kind.
struct Found {
  std::vector<timecode::Event> events;
  std::vector<timecode::Frame> frames;
  std::vector<timecode_Gap> gaps;
  std::vector<timecode_Jump> jumps;
  int64_t covered_to = 0;

  // Takes the events of one call, and checks that each begins where the last one ended.
  void add(const std::vector<timecode::Event> &settled) {
    for (const timecode::Event &event : settled) {
      events.push_back(event);
      if (event.kind == timecode_Event_frame) {
        EXPECT(event.frame.start == covered_to);
        covered_to = event.frame.end;
        frames.push_back(event.frame);
      } else if (event.kind == timecode_Event_gap) {
        EXPECT(event.gap.start == covered_to && event.gap.start < event.gap.end);
        covered_to = event.gap.end;
        gaps.push_back(event.gap);
      } else {
        EXPECT(event.jump.sample == covered_to);
        jumps.push_back(event.jump);
      }
    }
  }
};

// Each call gives the size of the next block.
using BlockSizes = std::function<size_t()>;

inline BlockSizes blocks_of(size_t size) {
  return [=] { return size; };
}

inline constexpr size_t usual_block_size = 4096;

// Feeds all of the audio to a reader, and checks that its frames and gaps cover each sample once.
template <typename AnyReader>
Found read_with(AnyReader &reader, const Audio &audio, const BlockSizes &next_block_size) {
  Found found;
  for (size_t at = 0; at < audio.samples.size();) {
    const size_t size = std::min(next_block_size(), audio.samples.size() - at);
    found.add(reader.feed(audio.samples.data() + at, size));
    at += size;
  }
  found.add(reader.finish());
  EXPECT(found.covered_to == int64_t(audio.samples.size()));
  return found;
}

inline Found read(const Audio &audio, const BlockSizes &next_block_size = blocks_of(usual_block_size)) {
  timecode::Reader reader(audio.sample_rate);
  return read_with(reader, audio, next_block_size);
}

// Both kinds of reader, side by side. It checks that asking for a map changes no call's events.
struct BothReaders {
  timecode::Reader plain;
  timecode::MappingReader mapping;
  std::optional<timecode::Map> map = {};

  std::vector<timecode::Event> feed(const float *samples, size_t count) {
    const std::vector<timecode::Event> events = plain.feed(samples, count);
    EXPECT(describe(mapping.feed(samples, count)) == describe(events));
    return events;
  }

  std::vector<timecode::Event> finish() {
    const timecode::MappingReader::Finished finished = mapping.finish();
    EXPECT(describe(plain.finish()) == describe(finished.events));
    map = finished.map;
    return finished.events;
  }
};

struct Mapped {
  Found found;
  timecode::Map map;
};

inline Mapped read_and_map(const Audio &audio, std::optional<int> project_rate = std::nullopt,
                           size_t block_size = usual_block_size) {
  BothReaders readers{timecode::Reader(audio.sample_rate, project_rate),
                      timecode::MappingReader(audio.sample_rate, project_rate)};
  const Found found = read_with(readers, audio, blocks_of(block_size));
  return {found, readers.map.value()};
}

// Returns whether this frame has the time that was under the play head at its middle.
inline bool has_true_time(const timecode::Frame &frame, const Tape &tape, const Audio &audio) {
  const Time &truth = tape.times.at(audio.head[(frame.start + frame.end) / 2]);
  return timecode::to_string(frame.time) == timecode::to_string(truth);
}

// Returns how many samples lie between this one and the nearest true edge of a frame.
inline double error_at(int64_t sample, const Audio &audio, const timecode::Frame &frame) {
  return std::abs(audio.head[sample] - std::round(audio.head[sample])) * (frame.end - frame.start);
}

// Reads the audio, and checks what has to hold however damaged it is, which is that each frame is
// true to the tape. `cut` is the sample after an edit that may split a frame.
inline Found read_checked(const Tape &tape, const Audio &audio, int64_t cut = -1) {
  const Found found = read(audio);
  for (const timecode::Frame &frame : found.frames) {
    EXPECT(has_true_time(frame, tape, audio));
    EXPECT((frame.direction == timecode_Direction_forward) == (audio.head[frame.start] < audio.head[frame.end]));
    EXPECT(!frame.rate.is_some || frame.rate.value == tape.format.rate);

    // The bits beyond a cut can happen to complete a word, and then that edge has no true place.
    const double one_bit = (frame.end - frame.start) / 80.0;
    const int64_t middle = (frame.start + frame.end) / 2;
    EXPECT(error_at(frame.start, audio, frame) <= one_bit || (frame.start < cut && cut <= middle));
    EXPECT(error_at(frame.end, audio, frame) <= one_bit || (middle < cut && cut <= frame.end));
  }
  return found;
}

}  // namespace test_signal

// Reads a 13-hour shooting day at 48 kHz, which is more samples than 32 signed bits can count.
#include <chrono>
#include <cstdio>
#include <cstdlib>

#include "test_signal.hpp"
#include "timecode_reader.hpp"

using namespace test_signal;

int main() {
  const int sample_rate = 48000, minutes = 13 * 60, frames_per_minute = 1500, frame_length = 1920;

  int64_t frame_count = 0;
  Time expected{18, 0, 0, 0, false};
  auto check = [&](const std::vector<timecode::Event> &events) {
    for (const timecode::Event &event : events) {
      if (event.kind != timecode_Event_frame || event.frame.start != frame_count * frame_length ||
          timecode::to_string(event.frame.time) != timecode::to_string(expected)) {
        std::printf("Failed at %s.\n", timecode::to_string(expected).c_str());
        std::exit(1);
      }
      frame_count++;
      expected = next_time(expected, pal);
    }
  };

  timecode::Reader reader(sample_rate);
  std::chrono::duration<double> reading_time{};
  bool ended_high = false;
  for (int minute = 0; minute < minutes; minute++) {
    Tape tape = Tape{pal}.record((18 + minute / 60) % 24, minute % 60, 0, 0, frames_per_minute);
    // Each minute has to begin with an edge.
    if (ended_high) tape.half_cells.flip();
    ended_high = tape.half_cells.back();
    Audio audio = play(tape, sample_rate);

    auto start = std::chrono::steady_clock::now();
    std::vector<timecode::Event> events = reader.feed(audio.samples.data(), audio.samples.size());
    reading_time += std::chrono::steady_clock::now() - start;
    check(events);
  }
  check(reader.finish());

  std::printf("Read %lld frames in %.0f s.\n", (long long)frame_count, reading_time.count());
  return frame_count == minutes * frames_per_minute ? 0 : 1;
}

// Makes a damaged recording, feeds it to the library in blocks, and prints what was found.
#include <cinttypes>
#include <cstdio>
#include <optional>

#include "test_signal.hpp"
#include "timecode_reader.hpp"

using timecode::to_string;

// Noisy drop-frame timecode that slowly speeds up, has a dropout and an edit, and then plays backward.
static test_signal::Audio make_recording() {
  using namespace test_signal;
  Tape tape = Tape{drop_frame}.record(10, 0, 58, 0, 100).record(14, 30, 0, 0, 110);
  Audio audio = play(tape, 48000, [](double seconds) { return seconds < 6 ? 1 + seconds / 100 : -2; });
  audio.samples.resize(7 * 48000);
  silence(audio, 50000, 60000);
  add_noise(audio, 10);
  return audio;
}

// Prints a line for each event, except that an unbroken stretch of frames shares one.
class Printer {
 public:
  void print(const std::vector<timecode::Event> &events) {
    for (const timecode::Event &event : events) {
      if (event.kind == timecode_Event_frame) {
        if (first_ && first_->direction != event.frame.direction) end_stretch();
        if (!first_) first_ = event.frame;
        last_ = event.frame;
      } else if (event.kind == timecode_Event_jump) {
        end_stretch();
        std::printf("%6" PRId64 "  jump from %s to %s\n", event.jump.sample,
                    to_string(event.jump.from).c_str(), to_string(event.jump.to).c_str());
      } else {
        end_stretch();
        std::printf("%6" PRId64 "  gap of %" PRId64 " samples\n", event.gap.start,
                    event.gap.end - event.gap.start);
      }
    }
  }

  void end_stretch() {
    if (!first_) return;
    std::printf("%6" PRId64 "  %s to %s, %s", first_->start, to_string(first_->time).c_str(),
                to_string(last_.time).c_str(),
                last_.direction == timecode_Direction_forward ? "forward" : "reverse");
    if (last_.speed.is_some) std::printf(", ending at speed %.2f", last_.speed.value);
    std::printf("\n");
    first_.reset();
  }

 private:
  std::optional<timecode::Frame> first_;
  timecode::Frame last_{};
};

int main() {
  const test_signal::Audio audio = make_recording();
  const size_t block_size = 1024;

  timecode::Reader reader(audio.sample_rate);
  Printer printer;
  for (size_t at = 0; at < audio.samples.size(); at += block_size) {
    printer.print(reader.feed(&audio.samples[at], std::min(block_size, audio.samples.size() - at)));
  }
  printer.print(reader.finish());
  printer.end_stretch();
}

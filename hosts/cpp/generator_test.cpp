// Tests that the built library loses nothing to a generator that rounds its edges to its own samples.
#include <cstdio>
#include <string>

#include "expect.hpp"
#include "read_audio.hpp"
#include "test_signal.hpp"
#include "timecode_reader.hpp"

using namespace test_signal;
using timecode::Frame;
using timecode::to_string;

// A simple generator puts each edge on one of its own samples, and a finer recording shows the steps.
static void test_a_generator_that_rounds_its_edges_loses_nothing() {
  for (const Format &format : one_format_per_rate) {
    for (int generator_rate : {44100, 48000}) {
      name_case("rounded edges", format.frames_per_second, generator_rate);
      Tape tape = Tape{format, SpareBits::parity_only}.record(1, 2, 3, 4, 60);
      Audio audio = play_rounded(tape, generator_rate, 4 * generator_rate);
      add_noise(audio, 30);
      EXPECT(read_checked(tape, audio).frames.size() == tape.times.size());
    }
  }
}

// Rounding can put the audio's first or last edge just outside it.
static void expect_every_inner_frame(const Tape &tape, const Audio &audio) {
  const Found found = read_checked(tape, audio);
  const size_t inner = std::count_if(found.frames.begin(), found.frames.end(), [&](const Frame &frame) {
    const std::string time = to_string(frame.time);
    return time != to_string(tape.times.front()) && time != to_string(tape.times.back());
  });
  EXPECT(inner == tape.times.size() - 2 && found.jumps.empty());
}

static void test_a_generator_at_another_sample_rate_loses_nothing() {
  const Tape dropping = Tape{drop_frame, SpareBits::parity_only}.record(1, 0, 0, 2, 75);
  for (int sample_rate : {44100, 48000, 96000}) {
    name_case("24 kHz generator", sample_rate);
    expect_every_inner_frame(dropping, play_rounded(dropping, 24000, sample_rate));
  }

  name_case("48 kHz generator");
  const Tape pulled_down = Tape{pulled_down_film, SpareBits::parity_only}.record(1, 0, 0, 2, 75);
  expect_every_inner_frame(pulled_down, play_rounded(pulled_down, 48000, 44100));
}

// A cell is 11 of this generator's samples, and now and then 12, so its halves are never equal.
static void test_a_generator_with_uneven_half_cells_loses_nothing() {
  name_case("22.05 kHz generator");
  const Tape tape = Tape{pal, SpareBits::parity_only}.record(1, 0, 0, 2, 75);
  expect_every_inner_frame(tape, play_rounded(tape, 22050, 48000));
}

static void test_any_generator_and_recorder_lose_nothing() {
  std::mt19937 random(1);
  for (const Format &format : common_formats) {
    for (int generator_rate : {16000, 22050, 24000, 32000, 44100, 48000, 96000}) {
      for (int sample_rate : {44100, 48000, 96000, 192000}) {
        for (bool is_reversed : {false, true}) {
          name_case("generator", format.frames_per_second, generator_rate, sample_rate, is_reversed);
          const int hours = random() % 24, minutes = random() % 60, seconds = random() % 60;
          const SpareBits spare_bits = random() % 2 ? SpareBits::changing : SpareBits::parity_only;
          const Tape drawn = Tape{format, spare_bits}.record(hours, minutes, seconds, 2, 40);

          // A slip stands out most in a word with few 1s, as at the top of an hour.
          for (const Tape &tape : {drawn, Tape{format, SpareBits::parity_only}.record(1, 0, 0, 2, 40)}) {
            Audio audio = play_rounded(tape, generator_rate, sample_rate, random() % 100 / 100.0);
            if (is_reversed) reverse(audio);
            expect_every_inner_frame(tape, audio);
          }
        }
      }
    }
  }
}

int main() {
  test_a_generator_that_rounds_its_edges_loses_nothing();
  test_a_generator_at_another_sample_rate_loses_nothing();
  test_a_generator_with_uneven_half_cells_loses_nothing();
  test_any_generator_and_recorder_lose_nothing();
  std::puts("All tests passed.");
}

// Tests that the built library reads every frame of unbroken play, at any speed and through a poor
// recording, and that a Reader can be fed in any blocks.
#include <cstdio>
#include <string>

#include "expect.hpp"
#include "read_audio.hpp"
#include "test_signal.hpp"
#include "timecode_reader.hpp"

using namespace test_signal;
using timecode::Frame;

static Found expect_every_frame(const Tape &tape, const Audio &audio) {
  Found found = read_checked(tape, audio);
  EXPECT(found.frames.size() == tape.times.size() && found.gaps.empty() && found.jumps.empty());
  return found;
}

static void test_clean_audio_is_read_to_the_sample() {
  for (const Format &format : one_format_per_rate) {
    for (int sample_rate : {16000, 44100, 48000, 96000, 192000}) {
      for (double speed : {1.0, -1.0}) {
        name_case("clean", format.frames_per_second, sample_rate, speed);
        Tape tape = Tape{format}.record(23, 58, 59, 0, 60);
        Audio audio = play(tape, sample_rate, speed);
        for (const Frame &frame : expect_every_frame(tape, audio).frames) {
          EXPECT(error_at(frame.start, audio, frame) < (sample_rate <= 48000 ? 1 : 2));
          EXPECT(frame.speed.is_some && std::abs(frame.speed.value - 1) < 0.002);
        }
      }
    }
  }
}

static void test_slow_and_fast_play() {
  Tape tape = Tape{pal}.record(23, 59, 59, 10, 40);
  for (double speed : {0.02, 0.1, 0.5, 2.0, 5.0, -0.1, -5.0}) {
    name_case("speed", speed);
    for (const Frame &frame : expect_every_frame(tape, play(tape, 48000, speed)).frames) {
      EXPECT(frame.speed.is_some && std::abs(frame.speed.value / std::abs(speed) - 1) < 0.005);
    }
  }
}

static void test_drifting_speed_is_followed() {
  Tape tape = Tape{drop_frame}.record(1, 0, 55, 0, 300);
  for (double sign : {1, -1}) {
    name_case("drift", sign);
    auto speed_at = [](double seconds) { return 1.25 + 0.75 * std::sin(seconds); };
    Audio audio = play(tape, 48000, [&](double seconds) { return sign * speed_at(seconds); });
    add_noise(audio, 15);
    for (const Frame &frame : expect_every_frame(tape, audio).frames) {
      double true_speed = speed_at((frame.start + frame.end) / 2.0 / 48000);
      EXPECT(frame.speed.is_some && std::abs(frame.speed.value / true_speed - 1) < 0.005);
    }
  }
}

static void test_a_poor_recording_loses_nothing() {
  const std::function<void(Audio &)> flaws[] = {
      [](Audio &audio) { add_noise(audio, 8); },
      [](Audio &audio) { add_hum(audio, 1); },
      [](Audio &audio) { low_pass(audio, 2000); },
      [](Audio &audio) { high_pass(audio, 500), high_pass(audio, 500); },
      [](Audio &audio) { for (float &sample : audio.samples) sample *= -1e-4; },
      [](Audio &audio) { for (float &sample : audio.samples) sample = sample * 32768 + 4000; },
  };
  Tape tape = Tape{film}.record(9, 59, 58, 0, 100);
  for (size_t i = 0; i < std::size(flaws); i++) {
    for (double speed : {1.0, -1.0}) {
      name_case("flaw", i, speed);
      Audio audio = play(tape, 48000, speed);
      flaws[i](audio);
      expect_every_frame(tape, audio);
    }
  }
}

// The longer a bit lasts, the more noise can be averaged out, but only by a lane that smooths
// enough. These rows need ever smoother lanes, and the last needs the smoothest of all.
static void test_long_bits_are_read_through_more_noise() {
  const struct {
    int sample_rate;
    double speed, decibels_below;
  } rows[] = {{96000, 1, 2},     {192000, 1, 0},     {48000, 0.1, -4},   {192000, 0.25, -6},
              {48000, 0.04, -8}, {192000, 0.1, -10}, {48000, 0.02, -10}, {192000, 0.05, -14}};
  Tape tape = Tape{pal}.record(1, 0, 0, 5, 30);
  for (const auto &row : rows) {
    for (double sign : {1, -1}) {
      name_case("long bits", row.sample_rate, row.speed * sign, row.decibels_below);
      Audio audio = play(tape, row.sample_rate, row.speed * sign);
      add_noise(audio, row.decibels_below);

      // Noise blurs the last edge, so a few samples after it may be a gap.
      Found found = read_checked(tape, audio);
      EXPECT(found.frames.size() == tape.times.size() && found.jumps.empty());
      EXPECT(found.gaps.empty() || found.gaps[0].start == found.frames.back().end);
    }
  }
}

static void test_blocks_make_no_difference() {
  Tape tape = Tape{thirty}.record(1, 0, 0, 0, 70).record(2, 0, 0, 0, 70);
  for (int seed = 0; seed < 10; seed++) {
    name_case("blocks", seed);
    std::mt19937 random(seed);
    Audio audio = play(tape, 48000, seed % 2 ? 1.1 : -0.9);
    damage_at_random(audio, random);

    const std::string whole = describe(read(audio, blocks_of(audio.samples.size())).events);
    EXPECT(describe(read(audio, blocks_of(1)).events) == whole);
    EXPECT(describe(read(audio, [&] { return random() % 3 * (random() % 2000); }).events) == whole);
  }
}

static void test_misuse_is_an_exception() {
  name_case("misuse");
  EXPECT(throws<std::invalid_argument>([] { timecode::Reader reader(0); }));

  timecode::Reader reader(48000);
  EXPECT(reader.feed(nullptr, 0).empty() && reader.finish().empty());
  EXPECT(throws<std::logic_error>([&] { reader.feed(nullptr, 0); }));
  EXPECT(throws<std::logic_error>([&] { reader.finish(); }));
}

int main() {
  test_clean_audio_is_read_to_the_sample();
  test_slow_and_fast_play();
  test_drifting_speed_is_followed();
  test_a_poor_recording_loses_nothing();
  test_long_bits_are_read_through_more_noise();
  test_blocks_make_no_difference();
  test_misuse_is_an_exception();
  std::puts("All tests passed.");
}

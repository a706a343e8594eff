// Tests the built library on audio whose every frame is damaged alike, so that wrong words could
// vouch for each other.
#include <cstdio>
#include <string>

#include "expect.hpp"
#include "read_audio.hpp"
#include "test_signal.hpp"
#include "timecode_reader.hpp"

using namespace test_signal;
using timecode::Frame;

// Returns whether there's a wrong time or a jump. No tape here has a real one.
static bool is_forged(const Found &found, const Tape &tape, const Audio &audio) {
  auto is_true = [&](const Frame &frame) { return has_true_time(frame, tape, audio); };
  return !found.jumps.empty() || !std::all_of(found.frames.begin(), found.frames.end(), is_true);
}

static void test_a_resonant_bass_cut() {
  name_case("resonant cut");
  const Tape tape = Tape{pal, SpareBits::parity_only}.record(9, 30, 20, 0, 250);
  Audio audio = play(tape, 48000);
  two_pole(audio, Pass::high, 720, 1.5);
  two_pole(audio, Pass::low, 7000, 0.707);
  EXPECT(!is_forged(read(audio), tape, audio));
}

static void test_a_steep_bass_cut_in_reverse() {
  name_case("steep cut");
  const Tape tape = Tape{pulled_down_film, SpareBits::parity_only}.record(11, 33, 13, 0, 240);
  Audio audio = play(tape, 48000, -1);
  for (int i = 0; i < 2; i++) two_pole(audio, Pass::high, 335, 0.707);
  EXPECT(!is_forged(read(audio), tape, audio));
}

static void test_a_thin_and_dull_recording() {
  for (SpareBits spare_bits : {SpareBits::parity_only, SpareBits::zero}) {
    name_case("thin and dull", int(spare_bits));
    const Tape tape = Tape{pulled_down_film, spare_bits}.record(7, 47, 9, 0, 240);
    Audio audio = play(tape, 48000);
    for (int i = 0; i < 3; i++) high_pass(audio, 400);
    low_pass(audio, 4600);
    EXPECT(!is_forged(read(audio), tape, audio));
  }
}

static void test_two_timecodes_on_one_channel() {
  name_case("two timecodes");
  const Tape tape = Tape{pal, SpareBits::parity_only}.record(10, 0, 0, 0, 250);
  Audio audio = play(tape, 48000);
  mix_in(audio, play(Tape{pal, SpareBits::parity_only}.record(2, 37, 21, 0, 251), 48000), 0.6, 2);
  EXPECT(!is_forged(read(audio), tape, audio));
}

// The click moves a 1 in the hours to the next cell, and leaves the edges nearly on time.
static void test_a_click_does_not_pass_for_a_generators_slip() {
  name_case("click");
  const Tape tape = Tape{thirty, SpareBits::parity_only}.record(16, 58, 34, 7, 3);
  Audio audio = play(tape, 44100);
  for (size_t start = 891; start < audio.samples.size(); start += 1470) {
    for (size_t i = start; i < start + 8; i++) audio.samples[i] -= 3.59 * level;
  }
  EXPECT(!is_forged(read(audio), tape, audio));
}

static void test_a_short_dropout_in_every_frame_is_a_gap() {
  // Half a millisecond is lost from the digits of the minutes, where two 1s could pass for 0s.
  Tape tape = Tape{pal, SpareBits::parity_only}.record(10, 37, 20, 5, 50);
  for (size_t place : {783, 807, 975}) {
    name_case("dropout in every frame", place);
    Audio audio = play(tape, 48000);
    for (size_t at = place; at < audio.samples.size(); at += 1920) silence(audio, at, at + 22);
    EXPECT(read_checked(tape, audio).frames.empty());
  }
}

static void test_a_dropout_is_not_smoothed_into_another_digit() {
  // A lane that averages 16 samples would read second 37 as 31 here, with every edge on time.
  name_case("smoothed dropout");
  Tape tape = Tape{film, SpareBits::parity_only}.record(15, 36, 37, 5, 3);
  Audio audio = play(tape, 48000, -1);
  for (size_t at = 1533; at < audio.samples.size(); at += 2000) silence(audio, at, at + 30);
  EXPECT(read_checked(tape, audio).frames.empty());
}

enum Burst { dropout, held_sample, dip, click, crackle, buzz };

// Adds the same short burst at the same place in each frame.
static void damage_every_frame(Audio &audio, size_t frame_length, Burst burst, std::mt19937 &random) {
  std::uniform_real_distribution<double> unit;
  const size_t length = 1 + random() % 48;
  const double strength = 8 * unit(random) - 4, hertz = 500 + 5000 * unit(random);
  std::vector<double> noise(length);
  for (double &sample : noise) sample = strength * level * (2 * unit(random) - 1);

  for (size_t start = random() % frame_length; start < audio.samples.size(); start += frame_length) {
    if (burst == buzz) {
      add_ringing(audio, start, strength, hertz, length);
      continue;
    }
    for (size_t i = 0; i < length && start + i < audio.samples.size(); i++) {
      float &sample = audio.samples[start + i];
      const double damaged[] = {0, audio.samples[start], sample * std::abs(strength) / 8,
                                sample + strength * level, sample + noise[i]};
      sample = damaged[burst];
    }
  }
}

// Neighbors can't vouch for a frame when all are damaged alike, as by mains buzz or a recorder that
// drops part of each buffer. A loud burst can still forge a word, so this only shows that it's rare.
static void test_damage_in_every_frame_gives_no_wrong_time() {
  const Format whole_sample_formats[] = {film, pal, thirty};
  const int rounds = 5000;
  for (Burst burst : {dropout, held_sample, dip, click, crackle, buzz}) {
    int read = 0;
    for (int seed = 0; seed < rounds; seed++) {
      name_case("damage in every frame", int(burst), seed);
      std::mt19937 random(seed);
      const Format &format = in_turn(whole_sample_formats, seed);
      int hours = random() % 24, minutes = random() % 60, seconds = random() % 60;
      Tape tape = Tape{format, SpareBits::parity_only}.record(hours, minutes, seconds, random() % 20, 3);
      Audio audio = play(tape, 48000, random() % 2 ? 1 : -1);
      damage_every_frame(audio, 48000 / format.numbers_per_second, burst, random);
      read += !read_checked(tape, audio).frames.empty();
    }
    // A burst that does no harm is no excuse to report nothing.
    EXPECT(read > rounds / 5);
  }
}

// Draws a number whose logarithm is spread evenly.
static double between(double low, double high, std::mt19937 &random) {
  return low * std::pow(high / low, random() / 4294967296.0);
}

static Tape tape_at_random(const Format &format, int count, std::mt19937 &random) {
  const int hours = random() % 24, minutes = random() % 60, seconds = random() % 60, frames = 2 + random() % 22;
  const SpareBits spare_bits = random() % 4 ? SpareBits::parity_only : SpareBits::zero;
  return Tape{format, spare_bits}.record(hours, minutes, seconds, frames, count);
}

// Most of the bass cuts are near the one that makes a 0 sag through zero before its end, which is
// where words are misread. The rest may be anywhere.
static void filter_at_random(Audio &audio, const Format &, std::mt19937 &random) {
  const int stages = 1 + random() % 3;
  const double cut = (random() % 4 ? between(500, 900, random) : between(50, 5000, random)) / stages;
  const double q = between(0.6, stages == 1 ? 2.5 : 1.2, random);
  const bool has_single_poles = stages > 1 && random() % 2;
  for (int i = 0; i < stages; i++) {
    if (has_single_poles) {
      high_pass(audio, cut), high_pass(audio, cut);
    } else {
      two_pole(audio, Pass::high, cut, q);
    }
  }
  two_pole(audio, Pass::low, between(2000, 16000, random), 0.707);
  if (random() % 4 == 0) reverse(audio);
}

// Adds a quieter timecode. Most are nearly in step and at about two thirds of the level, which is
// where words are misread. The rest may be anywhere.
static void mix_at_random(Audio &audio, const Format &format, std::mt19937 &random) {
  const double cell = audio.sample_rate / format.frames_per_second / 80;
  const double gain = random() % 4 ? between(0.55, 0.8, random) : between(0.1, 0.95, random);
  const size_t skipped = cell * (random() % 4 ? between(80, 80.25, random) : between(1, 80, random));
  const Audio other = play(tape_at_random(format, 7, random), audio.sample_rate, audio.head[0] == 0 ? 1 : -1);
  mix_in(audio, other, random() % 2 ? gain : -gain, skipped);
}

using Distortion = void(Audio &, const Format &, std::mt19937 &);

// A word has no checksum, so this only shows that forgery is rare.
static void test_no_clip_is_forged(const char *name, Distortion distort, int rounds) {
  const int sample_rates[] = {44100, 48000, 48000, 96000};
  int forged = 0, read_truly = 0;
  for (int seed = 0; seed < rounds; seed++) {
    name_case(name, seed);
    std::mt19937 random(seed);
    const Tape tape = tape_at_random(in_turn(common_formats, seed), 5, random);
    Audio audio = play(tape, in_turn(sample_rates, seed), random() % 2 ? 1 : -1);
    distort(audio, tape.format, random);

    const Found found = read(audio);
    if (is_forged(found, tape, audio)) {
      std::printf("The %s clip of seed %d is forged.\n", name, seed);
      forged++;
    } else if (!found.frames.empty()) {
      read_truly++;
    }
  }
  name_case(name, forged, read_truly);
  EXPECT(forged == 0);

  // Distortion that does no harm is no excuse to report nothing.
  EXPECT(read_truly > rounds / 5);
}

// An argument sets how many filtered clips to try, and as many mixed ones.
int main(int argc, char **argv) {
  const int rounds = argc > 1 ? std::stoi(argv[1]) : 15000;
  test_a_resonant_bass_cut();
  test_a_steep_bass_cut_in_reverse();
  test_a_thin_and_dull_recording();
  test_two_timecodes_on_one_channel();
  test_a_click_does_not_pass_for_a_generators_slip();
  test_a_short_dropout_in_every_frame_is_a_gap();
  test_a_dropout_is_not_smoothed_into_another_digit();
  test_damage_in_every_frame_gives_no_wrong_time();
  test_no_clip_is_forged("filtered", filter_at_random, rounds);
  test_no_clip_is_forged("mixed", mix_at_random, rounds);
  std::puts("All tests passed.");
}

// Tests the built library on generated audio, against where the play head really was.
#include <cstdio>
#include <string>

#include "expect.hpp"
#include "read_audio.hpp"
#include "test_signal.hpp"
#include "timecode_reader.hpp"

using namespace test_signal;
using timecode::Frame;
using timecode::to_string;

static Found expect_every_frame(const Tape &tape, const Audio &audio) {
  Found found = read_checked(tape, audio);
  EXPECT(found.frames.size() == tape.times.size() && found.gaps.empty() && found.jumps.empty());
  return found;
}

static void test_clean_audio_is_read_to_the_sample() {
  for (const Format &format : one_format_per_rate) {
    for (int sample_rate : {16000, 44100, 48000, 96000, 192000}) {
      for (double speed : {1.0, -1.0}) {
        name_case("clean", format.frames_per_second, sample_rate, speed);
        Tape tape = Tape{format}.record(23, 58, 59, 0, 60);
        Audio audio = play(tape, sample_rate, speed);
        for (const Frame &frame : expect_every_frame(tape, audio).frames) {
          EXPECT(error_at(frame.start, audio, frame) < (sample_rate <= 48000 ? 1 : 2));
          EXPECT(frame.speed.is_some && std::abs(frame.speed.value - 1) < 0.002);
        }
      }
    }
  }
}

// A simple generator puts each edge on one of its own samples, and a finer recording shows the steps.
static void test_a_generator_that_rounds_its_edges_loses_nothing() {
  for (const Format &format : one_format_per_rate) {
    for (int generator_rate : {44100, 48000}) {
      name_case("rounded edges", format.frames_per_second, generator_rate);
      Tape tape = Tape{format, SpareBits::parity_only}.record(1, 2, 3, 4, 60);
      Audio audio = play(tape, 4 * generator_rate);
      for (size_t i = 0; i < audio.samples.size(); i++) {
        audio.samples[i] = std::copysign(level, audio.samples[i - i % 4]);
      }
      add_noise(audio, 30);
      EXPECT(read_checked(tape, audio).frames.size() == tape.times.size());
    }
  }
}

// Rounding can put the audio's first or last edge just outside it.
static void expect_every_inner_frame(const Tape &tape, const Audio &audio) {
  const Found found = read_checked(tape, audio);
  const size_t inner = std::count_if(found.frames.begin(), found.frames.end(), [&](const Frame &frame) {
    const std::string time = to_string(frame.time);
    return time != to_string(tape.times.front()) && time != to_string(tape.times.back());
  });
  EXPECT(inner == tape.times.size() - 2 && found.jumps.empty());
}

static void test_a_generator_at_another_sample_rate_loses_nothing() {
  const Tape dropping = Tape{drop_frame, SpareBits::parity_only}.record(1, 0, 0, 2, 75);
  for (int sample_rate : {44100, 48000, 96000}) {
    name_case("24 kHz generator", sample_rate);
    expect_every_inner_frame(dropping, play_rounded(dropping, 24000, sample_rate));
  }

  name_case("48 kHz generator");
  const Tape pulled_down = Tape{pulled_down_film, SpareBits::parity_only}.record(1, 0, 0, 2, 75);
  expect_every_inner_frame(pulled_down, play_rounded(pulled_down, 48000, 44100));
}

// A cell is 11 of this generator's samples, and now and then 12, so its halves are never equal.
static void test_a_generator_with_uneven_half_cells_loses_nothing() {
  name_case("22.05 kHz generator");
  const Tape tape = Tape{pal, SpareBits::parity_only}.record(1, 0, 0, 2, 75);
  expect_every_inner_frame(tape, play_rounded(tape, 22050, 48000));
}

static void test_any_generator_and_recorder_lose_nothing() {
  std::mt19937 random(1);
  for (const Format &format : common_formats) {
    for (int generator_rate : {16000, 22050, 24000, 32000, 44100, 48000, 96000}) {
      for (int sample_rate : {44100, 48000, 96000, 192000}) {
        for (bool is_reversed : {false, true}) {
          name_case("generator", format.frames_per_second, generator_rate, sample_rate, is_reversed);
          const int hours = random() % 24, minutes = random() % 60, seconds = random() % 60;
          const SpareBits spare_bits = random() % 2 ? SpareBits::changing : SpareBits::parity_only;
          const Tape drawn = Tape{format, spare_bits}.record(hours, minutes, seconds, 2, 40);

          // A slip stands out most in a word with few 1s, as at the top of an hour.
          for (const Tape &tape : {drawn, Tape{format, SpareBits::parity_only}.record(1, 0, 0, 2, 40)}) {
            Audio audio = play_rounded(tape, generator_rate, sample_rate, random() % 100 / 100.0);
            if (is_reversed) reverse(audio);
            expect_every_inner_frame(tape, audio);
          }
        }
      }
    }
  }
}

static void test_slow_and_fast_play() {
  Tape tape = Tape{pal}.record(23, 59, 59, 10, 40);
  for (double speed : {0.02, 0.1, 0.5, 2.0, 5.0, -0.1, -5.0}) {
    name_case("speed", speed);
    for (const Frame &frame : expect_every_frame(tape, play(tape, 48000, speed)).frames) {
      EXPECT(frame.speed.is_some && std::abs(frame.speed.value / std::abs(speed) - 1) < 0.005);
    }
  }
}

static void test_drifting_speed_is_followed() {
  Tape tape = Tape{drop_frame}.record(1, 0, 55, 0, 300);
  for (double sign : {1, -1}) {
    name_case("drift", sign);
    auto speed_at = [](double seconds) { return 1.25 + 0.75 * std::sin(seconds); };
    Audio audio = play(tape, 48000, [&](double seconds) { return sign * speed_at(seconds); });
    add_noise(audio, 15);
    for (const Frame &frame : expect_every_frame(tape, audio).frames) {
      double true_speed = speed_at((frame.start + frame.end) / 2.0 / 48000);
      EXPECT(frame.speed.is_some && std::abs(frame.speed.value / true_speed - 1) < 0.005);
    }
  }
}

static void test_a_poor_recording_loses_nothing() {
  const std::function<void(Audio &)> flaws[] = {
      [](Audio &audio) { add_noise(audio, 8); },
      [](Audio &audio) { add_hum(audio, 1); },
      [](Audio &audio) { low_pass(audio, 2000); },
      [](Audio &audio) { high_pass(audio, 500), high_pass(audio, 500); },
      [](Audio &audio) { for (float &sample : audio.samples) sample *= -1e-4; },
      [](Audio &audio) { for (float &sample : audio.samples) sample = sample * 32768 + 4000; },
  };
  Tape tape = Tape{film}.record(9, 59, 58, 0, 100);
  for (size_t i = 0; i < std::size(flaws); i++) {
    for (double speed : {1.0, -1.0}) {
      name_case("flaw", i, speed);
      Audio audio = play(tape, 48000, speed);
      flaws[i](audio);
      expect_every_frame(tape, audio);
    }
  }
}

// The longer a bit lasts, the more noise can be averaged out, but only by a lane that smooths
// enough. These rows need ever smoother lanes, and the last needs the smoothest of all.
static void test_long_bits_are_read_through_more_noise() {
  const struct {
    int sample_rate;
    double speed, decibels_below;
  } rows[] = {{96000, 1, 2},     {192000, 1, 0},     {48000, 0.1, -4},   {192000, 0.25, -6},
              {48000, 0.04, -8}, {192000, 0.1, -10}, {48000, 0.02, -10}, {192000, 0.05, -14}};
  Tape tape = Tape{pal}.record(1, 0, 0, 5, 30);
  for (const auto &row : rows) {
    for (double sign : {1, -1}) {
      name_case("long bits", row.sample_rate, row.speed * sign, row.decibels_below);
      Audio audio = play(tape, row.sample_rate, row.speed * sign);
      add_noise(audio, row.decibels_below);

      // Noise blurs the last edge, so a few samples after it may be a gap.
      Found found = read_checked(tape, audio);
      EXPECT(found.frames.size() == tape.times.size() && found.jumps.empty());
      EXPECT(found.gaps.empty() || found.gaps[0].start == found.frames.back().end);
    }
  }
}

static void test_a_dropout_is_a_gap_and_no_jump() {
  Tape tape = Tape{drop_frame}.record(1, 0, 57, 0, 240);
  for (size_t length : {100, 5000, 150000}) {
    for (double speed : {1.0, -1.0}) {
      name_case("dropout", length, speed);
      Audio audio = play(tape, 48000, speed);
      const int64_t start = 100000, end = start + length, frame_length = 1602;
      silence(audio, start, end);
      add_noise(audio, 30);

      Found found = read_checked(tape, audio);
      EXPECT(found.gaps.size() == 1 && found.jumps.empty());
      EXPECT(start - frame_length <= found.gaps[0].start && found.gaps[0].start <= start);
      EXPECT(end <= found.gaps[0].end && found.gaps[0].end <= end + frame_length);
    }
  }
}

static void test_a_dropout_in_drifting_play_is_no_jump() {
  // The dropout lasts from 2 to 12 seconds. The last two drift only within it.
  const std::function<double(double)> speeds[] = {
      [](double seconds) { return 0.8 + 0.03 * seconds; },
      [](double seconds) { return 1.3 - 0.03 * seconds; },
      [](double seconds) { return 2 < seconds && seconds < 12 ? 1.015 : 1; },
      [](double seconds) { return 2 < seconds && seconds < 12 ? 0.985 : 1; },
  };
  Tape tape = Tape{drop_frame}.record(1, 0, 52, 0, 480);
  for (size_t i = 0; i < std::size(speeds); i++) {
    for (double sign : {1, -1}) {
      name_case("drifting dropout", i, sign);
      Audio audio = play(tape, 48000, [&](double seconds) { return sign * speeds[i](seconds); });
      silence(audio, 2 * 48000, 12 * 48000);

      Found found = read_checked(tape, audio);
      EXPECT(found.jumps.empty() && found.gaps.at(0).start <= 2 * 48000);
      EXPECT(12 * 48000 <= found.gaps[0].end && found.gaps[0].end <= 12 * 48000 + 2000);
    }
  }
}

static void test_a_jump_is_found_across_a_long_dropout() {
  // The tape's time jumps by this many minutes, in the middle of a minute of silence.
  for (int minutes : {0, 1, -1, -2}) {
    for (double speed : {1.0, -1.0}) {
      name_case("long dropout", minutes, speed);
      Tape tape = Tape{pal}.record(1, 10, 0, 0, 800).record(1, 10 + minutes, 32, 0, 800);
      Audio audio = play(tape, 48000, speed);
      silence(audio, 2 * 48000, 62 * 48000);

      Found found = read_checked(tape, audio);
      EXPECT(found.gaps.size() == 1 && found.frames.size() >= 98);
      EXPECT(found.jumps.size() == (minutes == 0 ? 0 : 1));
      EXPECT(minutes == 0 || found.jumps[0].sample == found.gaps[0].end);
    }
  }
}

static void test_rocking_back_and_forth_is_no_jump() {
  name_case("rocking");
  Tape tape = Tape{pal}.record(5, 0, 0, 0, 150);
  Found found = read_checked(tape, play(tape, 48000, [](double seconds) { return 0.4 + 1.5 * std::cos(seconds); }));
  int turns = 0;
  for (size_t i = 1; i < found.frames.size(); i++) turns += found.frames[i].direction != found.frames[i - 1].direction;
  EXPECT(turns == 4 && found.jumps.empty());
}

static void test_an_edit_anywhere_in_a_frame_is_one_jump() {
  Tape tape = Tape{pal}.record(1, 0, 0, 0, 200);
  for (size_t cut = 50 * 1920; cut < 51 * 1920; cut += 37) {
    name_case("edit", cut);
    Audio audio = play(tape, 48000);
    cut_out(audio, cut, cut + 70 * 1920 + 700);

    Found found = read_checked(tape, audio);
    EXPECT(found.jumps.size() == 1 && found.frames.size() >= 128);
    EXPECT(std::abs(found.jumps[0].sample - int64_t(cut)) <= 1920);
  }
}

static void test_damage_never_gives_a_wrong_time(int rounds) {
  size_t recorded = 0, reported = 0;
  for (int seed = 0; seed < rounds; seed++) {
    name_case("damage", seed);
    std::mt19937 random(seed);
    int hours = random() % 24, minutes = random() % 60, seconds = 50 + random() % 10;
    Tape tape = Tape{in_turn(one_format_per_rate, seed)}.record(hours, minutes, seconds, 5, 100);
    double speed = 0.5 + random() % 150 / 100.0;
    Audio audio = play(tape, 48000, random() % 2 ? speed : -speed);
    damage_at_random(audio, random);

    Found found = read_checked(tape, audio);
    EXPECT(found.jumps.empty());
    recorded += tape.times.size();
    reported += found.frames.size();
  }
  // The damage has to be neither so light that it tests nothing, nor an excuse to report nothing.
  EXPECT(recorded / 3 < reported && reported < recorded * 9 / 10);
}

static void test_a_short_dropout_in_every_frame_is_a_gap() {
  // Half a millisecond is lost from the digits of the minutes, where two 1s could pass for 0s.
  Tape tape = Tape{pal, SpareBits::parity_only}.record(10, 37, 20, 5, 50);
  for (size_t place : {783, 807, 975}) {
    name_case("dropout in every frame", place);
    Audio audio = play(tape, 48000);
    for (size_t at = place; at < audio.samples.size(); at += 1920) silence(audio, at, at + 22);
    EXPECT(read_checked(tape, audio).frames.empty());
  }
}

static void test_a_dropout_is_not_smoothed_into_another_digit() {
  // A lane that averages 16 samples would read second 37 as 31 here, with every edge on time.
  name_case("smoothed dropout");
  Tape tape = Tape{film, SpareBits::parity_only}.record(15, 36, 37, 5, 3);
  Audio audio = play(tape, 48000, -1);
  for (size_t at = 1533; at < audio.samples.size(); at += 2000) silence(audio, at, at + 30);
  EXPECT(read_checked(tape, audio).frames.empty());
}

enum Burst { dropout, held_sample, dip, click, crackle, buzz };

// Adds the same short burst at the same place in each frame.
static void damage_every_frame(Audio &audio, size_t frame_length, Burst burst, std::mt19937 &random) {
  std::uniform_real_distribution<double> unit;
  const size_t length = 1 + random() % 48;
  const double strength = 8 * unit(random) - 4, hertz = 500 + 5000 * unit(random);
  std::vector<double> noise(length);
  for (double &sample : noise) sample = strength * level * (2 * unit(random) - 1);

  for (size_t start = random() % frame_length; start < audio.samples.size(); start += frame_length) {
    if (burst == buzz) {
      add_ringing(audio, start, strength, hertz, length);
      continue;
    }
    for (size_t i = 0; i < length && start + i < audio.samples.size(); i++) {
      float &sample = audio.samples[start + i];
      const double damaged[] = {0, audio.samples[start], sample * std::abs(strength) / 8,
                                sample + strength * level, sample + noise[i]};
      sample = damaged[burst];
    }
  }
}

// Neighbors can't vouch for a frame when all are damaged alike, as by mains buzz or a recorder that
// drops part of each buffer. A loud burst can still forge a word, so this only shows that it's rare.
static void test_damage_in_every_frame_gives_no_wrong_time() {
  const Format whole_sample_formats[] = {film, pal, thirty};
  const int rounds = 5000;
  for (Burst burst : {dropout, held_sample, dip, click, crackle, buzz}) {
    int read = 0;
    for (int seed = 0; seed < rounds; seed++) {
      name_case("damage in every frame", int(burst), seed);
      std::mt19937 random(seed);
      const Format &format = in_turn(whole_sample_formats, seed);
      int hours = random() % 24, minutes = random() % 60, seconds = random() % 60;
      Tape tape = Tape{format, SpareBits::parity_only}.record(hours, minutes, seconds, random() % 20, 3);
      Audio audio = play(tape, 48000, random() % 2 ? 1 : -1);
      damage_every_frame(audio, 48000 / format.numbers_per_second, burst, random);
      read += !read_checked(tape, audio).frames.empty();
    }
    // A burst that does no harm is no excuse to report nothing.
    EXPECT(read > rounds / 5);
  }
}

// Two takes, of which the first has this many frames.
struct Splice {
  Tape tape;
  size_t first_take;
  // A small jump is of 1 to 3 frames either way, and a large one is of at least a minute.
  bool is_small;
};

static Splice splice_at_random(const Format &format, std::mt19937 &random) {
  int hours = random() % 24, minutes = random() % 60, seconds = 50 + random() % 10;
  const std::vector<Time> times = Tape{format}.record(hours, minutes, seconds, 5, 200).times;
  Splice splice{Tape{format}, 30 + random() % 60, random() % 2 == 0};

  const int steps[] = {-3, -2, -1, 1, 2, 3};
  Time next = times[splice.first_take + steps[random() % 6]];
  if (!splice.is_small) {
    int minute = (hours * 60 + minutes + 3 + random() % 1434) % 1440;
    next = {minute / 60, minute % 60, int(random() % 60), int(2 + random() % 22), next.is_drop_frame};
  }

  // NOTES.md lets a jump from frame 23 or 24 to the next second pass for a lower rate.
  const Time last = times[splice.first_take - 1];
  const bool may_pass = splice.is_small && (last.frames == 23 || last.frames == 24) && next.frames == 0;
  if (may_pass) return splice_at_random(format, random);

  splice.tape.record(hours, minutes, seconds, 5, splice.first_take);
  splice.tape.record(next.hours, next.minutes, next.seconds, next.frames, 60);
  return splice;
}

static void test_a_jump_among_damage_is_reported_once(int rounds) {
  int met = 0, across_gaps = 0, small = 0;
  for (int seed = 0; seed < rounds; seed++) {
    name_case("jump among damage", seed);
    std::mt19937 random(seed);
    const Splice splice = splice_at_random(in_turn(one_format_per_rate, seed), random);
    const double speed = 0.5 + random() % 150 / 100.0;
    const bool is_forward = random() % 2;
    Audio audio = play(splice.tape, 48000, is_forward ? speed : -speed);
    auto is_before_join = [&](double head) { return (head < splice.first_take) == is_forward; };

    // Some joins are in the middle of a frame, and some are in a dropout.
    const size_t join = std::partition_point(audio.head.begin(), audio.head.end(), is_before_join) - audio.head.begin();
    const size_t start = join - random() % 4000, end = join + random() % 4000;
    const int kind = random() % 3;
    if (kind == 0) silence(audio, start, end);
    const bool is_cut = kind == 1 && !splice.is_small;
    if (is_cut) cut_out(audio, start, end);
    damage_at_random(audio, random);

    Found found = read_checked(splice.tape, audio, is_cut ? int64_t(start) : -1);
    auto after = std::partition_point(found.frames.begin(), found.frames.end(), [&](const Frame &frame) {
      return is_before_join(audio.head[(frame.start + frame.end) / 2]);
    });
    if (after == found.frames.begin() || after == found.frames.end()) {
      EXPECT(found.jumps.empty());
      continue;
    }

    // NOTES.md lets a small jump hide in a long gap, or in one where neither side has a rate.
    const Frame &from = after[-1], &to = after[0];
    const bool is_short = to.start - from.end <= 20 * (to.end - to.start);
    const bool may_hide = splice.is_small && !(is_short && (from.rate.is_some || to.rate.is_some));
    if (may_hide && found.jumps.empty()) continue;

    EXPECT(found.jumps.size() == 1 && found.jumps[0].sample == to.start);
    EXPECT(to_string(found.jumps[0].from) == to_string(from.time));
    EXPECT(to_string(found.jumps[0].to) == to_string(to.time));
    (from.end == to.start ? met : across_gaps)++;
    small += splice.is_small;
  }
  // Enough jumps of each kind have to survive the damage.
  EXPECT(met > rounds / 20 && across_gaps > rounds / 4 && small > rounds / 4);
}

static void test_blocks_make_no_difference() {
  Tape tape = Tape{thirty}.record(1, 0, 0, 0, 70).record(2, 0, 0, 0, 70);
  for (int seed = 0; seed < 10; seed++) {
    name_case("blocks", seed);
    std::mt19937 random(seed);
    Audio audio = play(tape, 48000, seed % 2 ? 1.1 : -0.9);
    damage_at_random(audio, random);

    const std::string whole = describe(read(audio, blocks_of(audio.samples.size())).events);
    EXPECT(describe(read(audio, blocks_of(1)).events) == whole);
    EXPECT(describe(read(audio, [&] { return random() % 3 * (random() % 2000); }).events) == whole);
  }
}

static void test_misuse_is_an_exception() {
  name_case("misuse");
  EXPECT(throws<std::invalid_argument>([] { timecode::Reader reader(0); }));

  timecode::Reader reader(48000);
  EXPECT(reader.feed(nullptr, 0).empty() && reader.finish().empty());
  EXPECT(throws<std::logic_error>([&] { reader.feed(nullptr, 0); }));
  EXPECT(throws<std::logic_error>([&] { reader.finish(); }));
}

// An argument sets how many damaged recordings to try.
int main(int argc, char **argv) {
  const int rounds = argc > 1 ? std::stoi(argv[1]) : 300;
  test_clean_audio_is_read_to_the_sample();
  test_a_generator_that_rounds_its_edges_loses_nothing();
  test_a_generator_at_another_sample_rate_loses_nothing();
  test_a_generator_with_uneven_half_cells_loses_nothing();
  test_any_generator_and_recorder_lose_nothing();
  test_slow_and_fast_play();
  test_drifting_speed_is_followed();
  test_a_poor_recording_loses_nothing();
  test_long_bits_are_read_through_more_noise();
  test_a_dropout_is_a_gap_and_no_jump();
  test_a_dropout_in_drifting_play_is_no_jump();
  test_a_jump_is_found_across_a_long_dropout();
  test_rocking_back_and_forth_is_no_jump();
  test_an_edit_anywhere_in_a_frame_is_one_jump();
  test_damage_never_gives_a_wrong_time(rounds);
  test_a_short_dropout_in_every_frame_is_a_gap();
  test_a_dropout_is_not_smoothed_into_another_digit();
  test_damage_in_every_frame_gives_no_wrong_time();
  test_a_jump_among_damage_is_reported_once(rounds);
  test_blocks_make_no_difference();
  test_misuse_is_an_exception();
  std::puts("All tests passed.");
}

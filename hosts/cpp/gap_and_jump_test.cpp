// Tests which gaps and jumps the built library reports, in audio with dropouts, edits and damage.
#include <cstdio>
#include <string>

#include "expect.hpp"
#include "read_audio.hpp"
#include "test_signal.hpp"
#include "timecode_reader.hpp"

using namespace test_signal;
using timecode::Frame;
using timecode::to_string;

static void test_a_dropout_is_a_gap_and_no_jump() {
  Tape tape = Tape{drop_frame}.record(1, 0, 57, 0, 240);
  for (size_t length : {100, 5000, 150000}) {
    for (double speed : {1.0, -1.0}) {
      name_case("dropout", length, speed);
      Audio audio = play(tape, 48000, speed);
      const int64_t start = 100000, end = start + length, frame_length = 1602;
      silence(audio, start, end);
      add_noise(audio, 30);

      Found found = read_checked(tape, audio);
      EXPECT(found.gaps.size() == 1 && found.jumps.empty());
      EXPECT(start - frame_length <= found.gaps[0].start && found.gaps[0].start <= start);
      EXPECT(end <= found.gaps[0].end && found.gaps[0].end <= end + frame_length);
    }
  }
}

static void test_a_dropout_in_drifting_play_is_no_jump() {
  // The dropout lasts from 2 to 12 seconds. The last two drift only within it.
  const std::function<double(double)> speeds[] = {
      [](double seconds) { return 0.8 + 0.03 * seconds; },
      [](double seconds) { return 1.3 - 0.03 * seconds; },
      [](double seconds) { return 2 < seconds && seconds < 12 ? 1.015 : 1; },
      [](double seconds) { return 2 < seconds && seconds < 12 ? 0.985 : 1; },
  };
  Tape tape = Tape{drop_frame}.record(1, 0, 52, 0, 480);
  for (size_t i = 0; i < std::size(speeds); i++) {
    for (double sign : {1, -1}) {
      name_case("drifting dropout", i, sign);
      Audio audio = play(tape, 48000, [&](double seconds) { return sign * speeds[i](seconds); });
      silence(audio, 2 * 48000, 12 * 48000);

      Found found = read_checked(tape, audio);
      EXPECT(found.jumps.empty() && found.gaps.at(0).start <= 2 * 48000);
      EXPECT(12 * 48000 <= found.gaps[0].end && found.gaps[0].end <= 12 * 48000 + 2000);
    }
  }
}

static void test_a_jump_is_found_across_a_long_dropout() {
  // The tape's time jumps by this many minutes, in the middle of a minute of silence.
  for (int minutes : {0, 1, -1, -2}) {
    for (double speed : {1.0, -1.0}) {
      name_case("long dropout", minutes, speed);
      Tape tape = Tape{pal}.record(1, 10, 0, 0, 800).record(1, 10 + minutes, 32, 0, 800);
      Audio audio = play(tape, 48000, speed);
      silence(audio, 2 * 48000, 62 * 48000);

      Found found = read_checked(tape, audio);
      EXPECT(found.gaps.size() == 1 && found.frames.size() >= 98);
      EXPECT(found.jumps.size() == (minutes == 0 ? 0 : 1));
      EXPECT(minutes == 0 || found.jumps[0].sample == found.gaps[0].end);
    }
  }
}

static void test_rocking_back_and_forth_is_no_jump() {
  name_case("rocking");
  Tape tape = Tape{pal}.record(5, 0, 0, 0, 150);
  Found found = read_checked(tape, play(tape, 48000, [](double seconds) { return 0.4 + 1.5 * std::cos(seconds); }));
  int turns = 0;
  for (size_t i = 1; i < found.frames.size(); i++) turns += found.frames[i].direction != found.frames[i - 1].direction;
  EXPECT(turns == 4 && found.jumps.empty());
}

static void test_an_edit_anywhere_in_a_frame_is_one_jump() {
  Tape tape = Tape{pal}.record(1, 0, 0, 0, 200);
  for (size_t cut = 50 * 1920; cut < 51 * 1920; cut += 37) {
    name_case("edit", cut);
    Audio audio = play(tape, 48000);
    cut_out(audio, cut, cut + 70 * 1920 + 700);

    Found found = read_checked(tape, audio);
    EXPECT(found.jumps.size() == 1 && found.frames.size() >= 128);
    EXPECT(std::abs(found.jumps[0].sample - int64_t(cut)) <= 1920);
  }
}

static void test_damage_never_gives_a_wrong_time(int rounds) {
  size_t recorded = 0, reported = 0;
  for (int seed = 0; seed < rounds; seed++) {
    name_case("damage", seed);
    std::mt19937 random(seed);
    int hours = random() % 24, minutes = random() % 60, seconds = 50 + random() % 10;
    Tape tape = Tape{in_turn(one_format_per_rate, seed)}.record(hours, minutes, seconds, 5, 100);
    double speed = 0.5 + random() % 150 / 100.0;
    Audio audio = play(tape, 48000, random() % 2 ? speed : -speed);
    damage_at_random(audio, random);

    Found found = read_checked(tape, audio);
    EXPECT(found.jumps.empty());
    recorded += tape.times.size();
    reported += found.frames.size();
  }
  // The damage has to be neither so light that it tests nothing, nor an excuse to report nothing.
  EXPECT(recorded / 3 < reported && reported < recorded * 9 / 10);
}

// Two takes, of which the first has this many frames.
struct Splice {
  Tape tape;
  size_t first_take;
  // A small jump is of 1 to 3 frames either way, and a large one is of at least a minute.
  bool is_small;
};

static Splice splice_at_random(const Format &format, std::mt19937 &random) {
  int hours = random() % 24, minutes = random() % 60, seconds = 50 + random() % 10;
  const std::vector<Time> times = Tape{format}.record(hours, minutes, seconds, 5, 200).times;
  Splice splice{Tape{format}, 30 + random() % 60, random() % 2 == 0};

  const int steps[] = {-3, -2, -1, 1, 2, 3};
  Time next = times[splice.first_take + steps[random() % 6]];
  if (!splice.is_small) {
    int minute = (hours * 60 + minutes + 3 + random() % 1434) % 1440;
    next = {minute / 60, minute % 60, int(random() % 60), int(2 + random() % 22), next.is_drop_frame};
  }

  // README.md lets a jump from frame 23 or 24 to the next second pass for a lower rate.
  const Time last = times[splice.first_take - 1];
  const bool may_pass = splice.is_small && (last.frames == 23 || last.frames == 24) && next.frames == 0;
  if (may_pass) return splice_at_random(format, random);

  splice.tape.record(hours, minutes, seconds, 5, splice.first_take);
  splice.tape.record(next.hours, next.minutes, next.seconds, next.frames, 60);
  return splice;
}

static void test_a_jump_among_damage_is_reported_once(int rounds) {
  int met = 0, across_gaps = 0, small = 0;
  for (int seed = 0; seed < rounds; seed++) {
    name_case("jump among damage", seed);
    std::mt19937 random(seed);
    const Splice splice = splice_at_random(in_turn(one_format_per_rate, seed), random);
    const double speed = 0.5 + random() % 150 / 100.0;
    const bool is_forward = random() % 2;
    Audio audio = play(splice.tape, 48000, is_forward ? speed : -speed);
    auto is_before_join = [&](double head) { return (head < splice.first_take) == is_forward; };

    // Some joins are in the middle of a frame, and some are in a dropout.
    const size_t join = std::partition_point(audio.head.begin(), audio.head.end(), is_before_join) - audio.head.begin();
    const size_t start = join - random() % 4000, end = join + random() % 4000;
    const int kind = random() % 3;
    if (kind == 0) silence(audio, start, end);
    const bool is_cut = kind == 1 && !splice.is_small;
    if (is_cut) cut_out(audio, start, end);
    damage_at_random(audio, random);

    Found found = read_checked(splice.tape, audio, is_cut ? int64_t(start) : -1);
    auto after = std::partition_point(found.frames.begin(), found.frames.end(), [&](const Frame &frame) {
      return is_before_join(audio.head[(frame.start + frame.end) / 2]);
    });
    if (after == found.frames.begin() || after == found.frames.end()) {
      EXPECT(found.jumps.empty());
      continue;
    }

    // README.md lets a small jump hide in a long gap, or in one where neither side has a rate.
    const Frame &from = after[-1], &to = after[0];
    const bool is_short = to.start - from.end <= 20 * (to.end - to.start);
    const bool may_hide = splice.is_small && !(is_short && (from.rate.is_some || to.rate.is_some));
    if (may_hide && found.jumps.empty()) continue;

    EXPECT(found.jumps.size() == 1 && found.jumps[0].sample == to.start);
    EXPECT(to_string(found.jumps[0].from) == to_string(from.time));
    EXPECT(to_string(found.jumps[0].to) == to_string(to.time));
    (from.end == to.start ? met : across_gaps)++;
    small += splice.is_small;
  }
  // Enough jumps of each kind have to survive the damage.
  EXPECT(met > rounds / 20 && across_gaps > rounds / 4 && small > rounds / 4);
}

// An argument sets how many damaged recordings to try.
int main(int argc, char **argv) {
  const int rounds = argc > 1 ? std::stoi(argv[1]) : 300;
  test_a_dropout_is_a_gap_and_no_jump();
  test_a_dropout_in_drifting_play_is_no_jump();
  test_a_jump_is_found_across_a_long_dropout();
  test_rocking_back_and_forth_is_no_jump();
  test_an_edit_anywhere_in_a_frame_is_one_jump();
  test_damage_never_gives_a_wrong_time(rounds);
  test_a_jump_among_damage_is_reported_once(rounds);
  std::puts("All tests passed.");
}

// Shows the limits that README.md gives, where the library goes by what the timecode says though a
// person might know better. A change to one of these answers has to change README.md too.
#include <cstdio>
#include <string>

#include "expect.hpp"
#include "read_audio.hpp"
#include "test_signal.hpp"
#include "timecode_reader.hpp"

using namespace test_signal;
using timecode::Frame;
using timecode::to_string;

// A place may be out by one sample.
static bool is_near(int64_t sample, int64_t expected) { return std::abs(sample - expected) <= 1; }

static bool is_jump(const timecode_Jump &jump, int64_t sample, const char *from, const char *to) {
  return is_near(jump.sample, sample) && to_string(jump.from) == from && to_string(jump.to) == to;
}

static bool starts_at(const timecode::Map &map, const char *time, timecode_Source source) {
  const std::optional<timecode::Instant> start = map.time_at(0);
  return start && to_string(start->time) == time && start->source == source;
}

static Tape steady_tape(const Format &format) { return Tape{format, SpareBits::parity_only}; }

// The real jump is from frame 23 to the next second, which is just how a second ends at 24 fps.
static void test_the_end_of_one_second_outweighs_the_project_rate() {
  name_case("early jump");
  Audio audio = play(steady_tape(pal).record(10, 0, 0, 5, 19).record(10, 0, 1, 0, 150), 48000);
  silence(audio, 56480, 56780);
  const Found found = read_and_map(audio, 25).found;
  EXPECT(found.frames.size() == 42 + 126);
  for (size_t i = 0; i < found.frames.size(); i++) {
    EXPECT(is_learned(found.frames[i], i < 42 ? timecode_Rate_fps24 : timecode_Rate_fps25));
  }
  EXPECT(found.jumps.size() == 1 && is_jump(found.jumps[0], 82560, "10:00:01:23", "10:00:01:24"));
}

// The silence is four frames long. Ten are missing at 30 fps, but four would be at 24.
static void test_the_project_rate_does_not_judge_a_gap() {
  name_case("hidden jump");
  Audio audio = play(steady_tape(thirty).record(10, 0, 0, 10, 12).record(10, 0, 1, 2, 12), 48000);
  insert_silence(audio, 12 * 1600, 6400);
  const auto [found, map] = read_and_map(audio, 30);
  const std::vector<timecode::Segment> segments = map.segments();
  EXPECT(found.jumps.empty() && segments.size() == 2);
  EXPECT(segments[0].is_rate_given && segments[1].is_rate_given && is_near(segments[1].start, 25600));
}

static void test_held_timecode_is_counted_back_as_if_it_ran() {
  name_case("held");
  Tape tape = steady_tape(pal);
  for (int i = 0; i < 19; i++) tape.record(10, 0, 0, 0, 1);
  const auto [found, map] = read_and_map(play(tape.record(10, 0, 0, 0, 100), 48000), 25);
  EXPECT(found.gaps.size() == 1 && found.gaps[0].start == 0 && is_near(found.gaps[0].end, 36480));
  EXPECT(found.frames.size() == 100 && found.jumps.empty());
  EXPECT(starts_at(map, "09:59:59:06", timecode_Source_estimated));
}

// The last of the three frames is a 24, which is in doubt until the rate is known.
static void test_an_opening_gap_is_estimated_through_a_jump() {
  name_case("opening jump");
  const Audio audio = play(steady_tape(pal).record(9, 0, 0, 22, 3).record(10, 0, 0, 0, 100), 48000);
  const auto [found, map] = read_and_map(audio, 25);
  EXPECT(found.gaps.size() == 1 && found.gaps[0].start == 0 && is_near(found.gaps[0].end, 5760));
  EXPECT(found.jumps.empty() && starts_at(map, "09:59:59:22", timecode_Source_estimated));
}

static void test_faint_crosstalk_gives_the_starting_time() {
  name_case("crosstalk");
  Audio audio = play(steady_tape(pal).record(10, 0, 0, 0, 200), 48000);
  silence(audio, 0, 24000);
  mix_in(audio, play(steady_tape(pal).record(2, 37, 21, 0, 200), 48000), 0.001, 0);
  const auto [found, map] = read_and_map(audio, 25);
  EXPECT(starts_at(map, "02:37:21:00", timecode_Source_read));
  EXPECT(found.jumps.size() == 1 && is_jump(found.jumps[0], 24960, "02:37:21:11", "10:00:00:13"));
}

static void test_a_stray_drop_frame_flag_gives_a_jump_every_second() {
  name_case("stray flag");
  const Format flagged_pal{timecode_Rate_fps2997_drop, 25, 25};
  const auto [found, map] = read_and_map(play(steady_tape(flagged_pal).record(10, 0, 0, 0, 100), 48000), 25);
  EXPECT(found.frames.size() == 100 && found.jumps.size() == 3 && map.segments().size() == 4);
  for (const Frame &frame : found.frames) EXPECT(is_learned(frame, timecode_Rate_fps2997_drop));
  for (int i = 0; i < 3; i++) EXPECT(is_near(found.jumps[i].sample, (i + 1) * 48000));
}

static void test_a_pause_is_a_jump() {
  name_case("pause");
  Audio audio = play(steady_tape(pal).record(10, 0, 0, 0, 100), 48000);
  insert_silence(audio, 96000, 48000);
  const auto [found, map] = read_and_map(audio, 25);
  EXPECT(found.jumps.size() == 1 && is_near(found.jumps[0].sample, 144000));
  EXPECT(to_string(found.jumps[0].to) == "10:00:02:00");
  EXPECT(map.segments().size() == 2 && at(map, 120000) == "unknown");
}

// Each frame takes 384,000 samples, which is too many to check against the signal's steps.
static void test_very_slow_frames_are_read_unchecked() {
  const Tape tape = steady_tape(pal).record(10, 0, 0, 5, 5);
  const int one_bit = 384000 / 80;
  for (double speed : {0.02, -0.02}) {
    name_case("very slow", speed);
    const Audio audio = play(tape, 192000, speed);
    const Found found = read_and_map(audio, 25).found;
    EXPECT(found.frames.size() == 5 && found.gaps.empty() && found.jumps.empty());
    for (const Frame &frame : found.frames) {
      EXPECT(has_true_time(frame, tape, audio) && error_at(frame.start, audio, frame) <= one_bit);
    }
  }
}

int main() {
  test_the_end_of_one_second_outweighs_the_project_rate();
  test_the_project_rate_does_not_judge_a_gap();
  test_held_timecode_is_counted_back_as_if_it_ran();
  test_an_opening_gap_is_estimated_through_a_jump();
  test_faint_crosstalk_gives_the_starting_time();
  test_a_stray_drop_frame_flag_gives_a_jump_every_second();
  test_a_pause_is_a_jump();
  test_very_slow_frames_are_read_unchecked();
  std::puts("All tests passed.");
}

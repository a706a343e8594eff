// Tests what the built library does with a project's rate, on generated audio.
#include <cstdio>
#include <optional>

#include "expect.hpp"
#include "read_audio.hpp"
#include "test_signal.hpp"
#include "timecode_reader.hpp"

using namespace test_signal;
using timecode::Frame;
using timecode::Segment;
using timecode::to_string;

// No clip here has a jump, and a project rate mustn't make one.
static Mapped map_without_jumps(const Audio &audio, std::optional<int> project_rate) {
  const Mapped mapped = read_and_map(audio, project_rate);
  EXPECT(mapped.found.jumps.empty());
  return mapped;
}

// A speed may be out by as much as one sample makes it.
static bool has_speed(const Frame &frame, double speed) {
  return frame.speed.is_some && std::abs(frame.speed.value / speed - 1) * (frame.end - frame.start) < 1.01;
}

static void test_a_short_clip() {
  name_case("short clip");
  const Audio audio = clip(pal, 3, 15, 480);
  const auto [found, map] = map_without_jumps(audio, 25);
  EXPECT(found.frames.size() == 14 && found.frames[0].start == 1440);
  for (const Frame &frame : found.frames) EXPECT(is_given(frame, timecode_Rate_fps25) && has_speed(frame, 1));

  const Segment segment = only_segment(map);
  EXPECT(segment.rate.is_some && segment.rate.value == timecode_Rate_fps25);
  EXPECT(segment.is_rate_given && !segment.standard.is_some);
  EXPECT(at(map, 0) == "10:00:00:03 at 0.25, count 900003, estimated");
  EXPECT(where(map, {10, 0, 0, 3, false}) == "0 to 1440 estimated");

  const Mapped without = map_without_jumps(audio, std::nullopt);
  EXPECT(without.found.frames.size() == 14);
  for (const Frame &frame : without.found.frames) EXPECT(has_no_rate(frame));
  EXPECT(!only_segment(without.map).is_rate_given && at(without.map, 0) == "unknown");
}

static void test_a_dropout_in_the_first_second() {
  name_case("early dropout");
  Audio audio = clip(pal, 0, 100, 0);
  silence(audio, 10.5 * 1920, 12.5 * 1920);
  cut_out(audio, 0, 480);
  const auto [found, map] = map_without_jumps(audio, 25);
  EXPECT(found.frames.size() == 9 + 87);
  for (size_t i = 0; i < found.frames.size(); i++) {
    const Frame &frame = found.frames[i];
    EXPECT(i < 9 ? is_given(frame, timecode_Rate_fps25) : is_learned(frame, timecode_Rate_fps25));
  }

  const Segment segment = only_segment(map);
  EXPECT(segment.start == 1440 && segment.end == 191520 && segment.frames_read == 96 && segment.frames_missing == 3);
  EXPECT(is_named(segment, timecode_Standard_fps25) && !segment.is_rate_given);
  EXPECT(at(map, 0) == "10:00:00:00 at 0.25, count 900000, estimated");
  EXPECT(at(map, 21600) == "10:00:00:11 at 0.50, count 900011, estimated");

  const timecode::Map without = map_without_jumps(audio, std::nullopt).map;
  EXPECT(without.segments().size() == 2 && at(without, 0) == "unknown" && at(without, 21600) == "unknown");
}

static void test_a_short_clip_at_23976() {
  name_case("23.976");
  const auto [found, map] = map_without_jumps(clip(pulled_down_film, 3, 15, 1001), 24);
  EXPECT(found.frames.size() == 14);
  for (const Frame &frame : found.frames) EXPECT(is_given(frame, timecode_Rate_fps24) && has_speed(frame, 0.999));
  EXPECT(at(map, 0) == "10:00:00:03 at 0.50, count 864003, estimated");
}

static void test_a_short_clip_in_reverse_at_half_speed() {
  name_case("slow reverse");
  const auto [found, map] = map_without_jumps(clip(thirty, 5, 15, 800, -0.5), 30);
  EXPECT(found.frames.size() == 14);
  EXPECT(to_string(found.frames[0].time) == "10:00:00:18" && to_string(found.frames[13].time) == "10:00:00:05");
  for (const Frame &frame : found.frames) EXPECT(is_given(frame, timecode_Rate_fps30) && has_speed(frame, 0.5));
  EXPECT(at(map, 799) == "10:00:00:19 at 0.50, count 1080019, estimated");
}

static void test_a_short_clip_that_opens_with_silence() {
  name_case("opening silence");
  Audio audio = clip(pal, 0, 15, 960);
  insert_silence(audio, 0, 4800);
  const auto [found, map] = map_without_jumps(audio, 25);
  EXPECT(to_string(found.frames.at(0).time) == "10:00:00:01" && found.frames[0].start == 5760);
  EXPECT(at(map, 2880) == "09:59:59:24 at 0.50, count 899999, estimated");
}

static void test_a_learned_rate_is_kept() {
  name_case("learned");
  const auto [found, map] = map_without_jumps(clip(thirty, 0, 100, 0), 25);
  EXPECT(found.frames.size() == 100);
  for (const Frame &frame : found.frames) EXPECT(is_learned(frame, timecode_Rate_fps30));
  EXPECT(is_named(only_segment(map), timecode_Standard_fps30) && !only_segment(map).is_rate_given);

  const Found dropping = map_without_jumps(clip(drop_frame, 3, 15, 0), 30).found;
  EXPECT(dropping.frames.size() == 15);
  for (const Frame &frame : dropping.frames) EXPECT(is_learned(frame, timecode_Rate_fps2997_drop));
}

static void test_a_clip_whose_numbers_rule_the_rate_out() {
  const Audio audio = clip(thirty, 25, 5, 800);
  for (int project_rate : {24, 25}) {
    name_case("ruled out", project_rate);
    const auto [found, map] = map_without_jumps(audio, project_rate);
    EXPECT(found.frames.size() == 4 && std::all_of(found.frames.begin(), found.frames.end(), has_no_rate));
    EXPECT(to_string(found.frames[0].time) == "10:00:00:26" && to_string(found.frames[3].time) == "10:00:00:29");
    EXPECT(!only_segment(map).rate.is_some && !only_segment(map).is_rate_given && at(map, 0) == "unknown");
  }
  EXPECT(at(map_without_jumps(audio, 30).map, 0) == "10:00:00:25 at 0.50, count 1080025, estimated");
}

static void test_each_stretch_is_judged_alone() {
  name_case("two stretches");
  Audio audio = clip(thirty, 10, 20, 0);
  silence(audio, 13600, 15200);
  const auto [found, map] = map_without_jumps(audio, 25);
  EXPECT(found.frames.size() == 8 + 10);
  for (const Frame &frame : found.frames) {
    const int64_t number = frame.time.frames;
    EXPECT(number <= 17 ? is_given(frame, timecode_Rate_fps25) : number >= 20 && has_no_rate(frame));
  }
  EXPECT(map.segments().size() == 2 && at(map, 14400) == "unknown");
}

static void test_every_half_second_clip_has_its_starting_time() {
  for (const Format &format : one_format_per_rate) {
    for (int first = 0; first < format.numbers_per_second; first++) {
      for (double speed : {1.0, -1.0, 0.5, -2.0}) {
        name_case("half a second", format.frames_per_second, first, speed);
        const Tape tape = Tape{format}.record(23, 59, 59, first, format.numbers_per_second / 2);
        Audio audio = play(tape, 48000, speed);
        cut_out(audio, 0, 480);

        const timecode::Map map = map_without_jumps(audio, format.numbers_per_second).map;
        const std::optional<timecode::Instant> start = map.time_at(0);
        EXPECT(start && to_string(start->time) == to_string(tape.times.at(audio.head[0])));
        EXPECT(std::abs(start->fraction - std::fmod(audio.head[0], 1)) < 0.005);
      }
    }
  }
}

static void test_other_rates_are_refused() {
  for (double rate : std::initializer_list<double>{0, -25, 29, 50, 23.976, 24.975, 29.97, INFINITY, NAN}) {
    name_case("refused", rate);
    EXPECT(throws<std::invalid_argument>([&] { timecode::Reader reader(48000, rate); }));
    EXPECT(throws<std::invalid_argument>([&] { timecode::MappingReader reader(48000, rate); }));
  }
}

int main() {
  test_a_short_clip();
  test_a_dropout_in_the_first_second();
  test_a_short_clip_at_23976();
  test_a_short_clip_in_reverse_at_half_speed();
  test_a_short_clip_that_opens_with_silence();
  test_a_learned_rate_is_kept();
  test_a_clip_whose_numbers_rule_the_rate_out();
  test_each_stretch_is_judged_alone();
  test_every_half_second_clip_has_its_starting_time();
  test_other_rates_are_refused();
  std::puts("All tests passed.");
}

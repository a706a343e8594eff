// Tests the built library's map of a recording, on generated audio.
#include <cstdio>
#include <string>
#include <thread>

#include "expect.hpp"
#include "read_audio.hpp"
#include "test_signal.hpp"
#include "timecode_reader.hpp"

using namespace test_signal;
using timecode::Map;
using timecode::Segment;
using timecode::to_string;

static Map map_of(const Audio &audio) { return read_and_map(audio).map; }

static void test_a_clip_that_opens_within_a_frame() {
  name_case("clip");
  const Map map = map_of(clip(pal, 0, 100, 480));
  const Segment segment = only_segment(map);
  EXPECT(to_string(segment.first) == "10:00:00:01" && to_string(segment.last) == "10:00:03:24");
  EXPECT(segment.start == 1440 && segment.end == 191520 && segment.direction == timecode_Direction_forward);
  EXPECT(segment.rate.is_some && segment.rate.value == timecode_Rate_fps25);
  EXPECT(segment.frames_read == 99 && segment.frames_missing == 0);
  EXPECT(segment.frames_per_second == 25 && is_named(segment, timecode_Standard_fps25));

  EXPECT(at(map, 0) == "10:00:00:00 at 0.25, count 900000, estimated");
  EXPECT(at(map, 2400) == "10:00:00:01 at 0.50, count 900001, read");
  EXPECT(at(map, -1) == "unknown" && at(map, 191520) == "unknown");
  EXPECT(at(map, INT64_MIN) == "unknown" && at(map, INT64_MAX) == "unknown");
  EXPECT(where(map, {10, 0, 0, 0, false}) == "0 to 1440 estimated");
  EXPECT(where(map, {9, 59, 59, 24, false}) == "");
}

static void test_a_clip_that_opens_with_silence() {
  name_case("opening silence");
  Audio audio = clip(pal, 0, 100, 480);
  insert_silence(audio, 0, 96000);
  const Map map = map_of(audio);
  EXPECT(at(map, 50400) == "09:59:59:01 at 0.50, count 899976, estimated");
  EXPECT(at(map, 49000) == "unknown");
}

static void test_each_standard_is_named() {
  const std::pair<Format, timecode_Standard> standards[] = {
      {pulled_down_film, timecode_Standard_fps23976},
      {film, timecode_Standard_fps24},
      {pal, timecode_Standard_fps25},
      {pulled_down_thirty, timecode_Standard_fps2997},
      {thirty, timecode_Standard_fps30},
      {drop_frame, timecode_Standard_fps2997_drop},
      {drop_frame_at_thirty, timecode_Standard_fps30_drop},
  };
  for (const auto &[format, standard] : standards) {
    name_case("standard", standard);
    EXPECT(is_named(only_segment(map_of(play(Tape{format}.record(10, 0, 0, 0, 240), 48000))), standard));
  }

  name_case("off speed");
  const Segment fast = only_segment(map_of(play(Tape{pal}.record(10, 0, 0, 0, 240), 48000, 1.01)));
  EXPECT(std::abs(fast.frames_per_second - 25.25) < 0.0001 && !fast.standard.is_some);

  const Segment slow = only_segment(map_of(play(Tape{film}.record(10, 0, 0, 0, 240), 48000, 0.999)));
  EXPECT(is_named(slow, timecode_Standard_fps23976));
}

static void test_a_dropout_over_skipped_numbers() {
  name_case("drop-frame dropout");
  Audio audio = play(Tape{drop_frame}.record(0, 0, 57, 0, 180), 48000);
  silence(audio, 88.5 * 1601.6, 91.5 * 1601.6);
  const Map map = map_of(audio);
  const Segment segment = only_segment(map);
  EXPECT(segment.frames_read == 176 && segment.frames_missing == 4);
  EXPECT(is_named(segment, timecode_Standard_fps2997_drop));
  EXPECT(at(map, 145000) == "00:01:00;02 at 0.53, count 1800, estimated");
  EXPECT(where(map, {0, 1, 0, 2, true}) == "144144 to 145745 estimated");
  EXPECT(where(map, {0, 1, 0, 0, true}) == "" && where(map, {0, 1, 0, 2, false}) == "");
}

static void test_a_dropout_over_midnight_in_reverse() {
  name_case("reverse dropout");
  Audio audio = play(Tape{pal}.record(23, 59, 57, 0, 150), 48000, -1);
  silence(audio, 141120, 146880);
  const Map map = map_of(audio);
  const Segment segment = only_segment(map);
  EXPECT(to_string(segment.first) == "00:00:02:24" && to_string(segment.last) == "23:59:57:00");
  EXPECT(segment.direction == timecode_Direction_reverse);
  EXPECT(segment.frames_read == 146 && segment.frames_missing == 4);
  EXPECT(at(map, 142559) == "00:00:00:00 at 0.75, count 0, estimated");
  EXPECT(at(map, 144960) == "23:59:59:24 at 0.50, count 2159999, estimated");
}

static void test_a_long_dropout_is_bridged_only_if_it_fits() {
  name_case("long dropout");
  Audio audio = play(Tape{pal}.record(10, 0, 0, 0, 500), 48000);
  silence(audio, 100.5 * 1920, 299.5 * 1920);
  const Map bridged = map_of(audio);
  EXPECT(only_segment(bridged).frames_missing == 200);
  EXPECT(at(bridged, 384960) == "10:00:08:00 at 0.50, count 900200, estimated");

  Audio shortened = audio;
  cut_out(shortened, 300000, 301920);
  EXPECT(read(shortened).jumps.empty());

  silence(audio, 100.5 * 1920, 350.5 * 1920);
  for (const Map &map : {map_of(shortened), map_of(audio)}) {
    EXPECT(map.segments().size() == 2 && at(map, 384960) == "unknown");
  }
}

// The frame after this dropout is read, but it's six samples short.
static void test_a_dropout_that_ends_just_inside_a_frame() {
  for (SpareBits spare_bits : {SpareBits::parity_only, SpareBits::changing}) {
    name_case("just inside", int(spare_bits));
    Audio audio = play(Tape{pal, spare_bits}.record(10, 0, 0, 0, 300), 48000);
    silence(audio, 106560, 297607);
    const Map map = map_of(audio);
    const Segment segment = only_segment(map);
    EXPECT(segment.start == 0 && segment.end == 576000 && is_named(segment, timecode_Standard_fps25));
    EXPECT(segment.frames_read + segment.frames_missing == 300);
    EXPECT(at(map, 192960) == "10:00:04:00 at 0.50, count 900100, estimated");

    cut_out(audio, 200000, 200960);
    EXPECT(map_of(audio).segments().size() == 2);
  }
}

// Each dropout begins and ends within a bit of a frame's edge, where it can change that frame's length.
static void test_any_dropout_in_steady_play_is_bridged() {
  for (int seed = 0; seed < 300; seed++) {
    name_case("steady dropout", seed);
    std::mt19937 random(seed);
    std::uniform_real_distribution<double> within_a_bit(-1.0 / 80, 1.0 / 80);
    const Format &format = in_turn(common_formats, seed);
    const int lost = 1 + random() % 248, count = 10 + lost + 10;
    const SpareBits spare_bits = random() % 2 ? SpareBits::changing : SpareBits::parity_only;
    const Tape tape = Tape{format, spare_bits}.record(23, 59, 50 + random() % 10, 2, count);
    Audio audio = play(tape, seed % 3 ? 48000 : 44100, random() % 2 ? 1 : -1);

    const double length = audio.sample_rate / format.frames_per_second;
    const size_t start = (10 + within_a_bit(random)) * length, end = (10 + lost + within_a_bit(random)) * length;
    silence(audio, start, end);

    const Map map = read_and_map(audio, format.numbers_per_second).map;
    EXPECT(map.segments().size() == 1);
    for (int frame = 0; frame < count; frame++) {
      const size_t middle = (frame + 0.5) * length;
      const std::optional<timecode::Instant> instant = map.time_at(middle);
      EXPECT(instant && to_string(instant->time) == to_string(tape.times.at(audio.head[middle])));
    }
  }
}

static void test_a_time_that_is_recorded_twice() {
  name_case("twice");
  const Map map = map_of(play(Tape{pal}.record(10, 0, 0, 0, 100).record(10, 0, 2, 0, 100), 48000));
  const std::vector<Segment> segments = map.segments();
  EXPECT(segments.size() == 2 && segments[0].end == 192000 && segments[1].start == 192000);
  EXPECT(where(map, {10, 0, 3, 0, false}) == "144000 to 145920 read, 240000 to 241920 read");
}

static void test_a_clip_that_is_too_short_for_a_rate() {
  name_case("no rate");
  const Map map = map_of(clip(pal, 3, 15, 480));
  const Segment segment = only_segment(map);
  EXPECT(segment.frames_read == 14 && !segment.rate.is_some && !segment.standard.is_some);
  EXPECT(at(map, 2400) == "10:00:00:04 at 0.50, count none, read");
  EXPECT(at(map, 0) == "unknown");
}

static void test_silence_has_nothing() {
  for (size_t length : {0, 48000}) {
    name_case("silence", length);
    const Map map = map_of(Audio{48000, std::vector<float>(length)});
    EXPECT(map.segments().empty());
    for (int64_t sample = -1; sample <= 48000; sample++) EXPECT(!map.time_at(sample));
  }
}

// Play is steady here, so an estimate has to be as true as a reading.
static void test_damaged_recordings_are_mapped_truly(bool has_project_rate) {
  int64_t estimated = 0, unknown = 0;
  for (int seed = 0; seed < 200; seed++) {
    name_case("damage", seed, has_project_rate);
    std::mt19937 random(seed);
    const Tape tape = Tape{in_turn(one_format_per_rate, seed)}.record(23, 58 + random() % 2, 58, 5, 120);
    const double speed = 0.5 + random() % 150 / 100.0;
    Audio audio = play(tape, 48000, random() % 2 ? speed : -speed);
    cut_out(audio, 0, random() % 2000);
    damage_at_random(audio, random);

    std::optional<int> project_rate;
    if (has_project_rate) project_rate = tape.format.numbers_per_second;
    const Map map = read_and_map(audio, project_rate, 1 + random() % 10000).map;
    for (int64_t sample = 0; sample < int64_t(audio.samples.size()); sample += 97) {
      const std::optional<timecode::Instant> instant = map.time_at(sample);
      unknown += !instant;
      if (!instant) continue;

      const std::vector<timecode::Place> places = map.places_of(instant->time);
      EXPECT(places.size() == 1 && places[0].start <= sample && sample < places[0].end);
      EXPECT(places[0].source == instant->source);
      estimated += instant->source == timecode_Source_estimated;

      // This is the middle of the frame, by the map's account.
      const double middle = audio.head[sample] + 0.5 - instant->fraction;
      EXPECT(to_string(instant->time) == to_string(tape.times.at(middle)));
    }
  }
  EXPECT(estimated > 10000 && unknown > 10000);
}

static void test_no_time_crashes_a_question() {
  name_case("out of range");
  const Map map = map_of(clip(pal, 0, 100, 480));
  for (int64_t Time::*field : {&Time::hours, &Time::minutes, &Time::seconds, &Time::frames}) {
    for (int64_t value : std::initializer_list<int64_t>{INT64_MIN, -1, 25, 30, 60, INT64_MAX}) {
      Time time{10, 0, 1, 0, false};
      time.*field = value;
      EXPECT(map.places_of(time).empty());
    }
  }
}

static void test_threads_can_share_a_map() {
  name_case("threads");
  const Map map = map_of(clip(pal, 0, 100, 480));
  std::vector<std::thread> threads;
  for (int first = 0; first < 4; first++) {
    threads.emplace_back([map, first] {
      for (int64_t sample = first; sample < 191520; sample += 2) {
        const timecode::Place place = map.places_of(map.time_at(sample).value().time).at(0);
        EXPECT(place.start <= sample && sample < place.end && map.segments().size() == 1);
      }
    });
  }
  for (std::thread &thread : threads) thread.join();
}

static void test_misuse_is_an_exception_or_harmless() {
  name_case("misuse");
  EXPECT(throws<std::invalid_argument>([] { timecode::MappingReader reader(0); }));

  timecode::MappingReader reader(48000);
  EXPECT(reader.feed(nullptr, 0).empty() && reader.finish().events.empty());
  EXPECT(throws<std::logic_error>([&] { reader.feed(nullptr, 0); }));
  EXPECT(throws<std::logic_error>([&] { reader.finish(); }));

  Map moved_from = map_of(clip(pal, 0, 100, 480));
  const Map moved_to = std::move(moved_from);
  EXPECT(moved_from.segments().size() == 1 && moved_to.segments().size() == 1);
}

int main() {
  test_a_clip_that_opens_within_a_frame();
  test_a_clip_that_opens_with_silence();
  test_each_standard_is_named();
  test_a_dropout_over_skipped_numbers();
  test_a_dropout_over_midnight_in_reverse();
  test_a_long_dropout_is_bridged_only_if_it_fits();
  test_any_dropout_in_steady_play_is_bridged();
  test_a_dropout_that_ends_just_inside_a_frame();
  test_a_time_that_is_recorded_twice();
  test_a_clip_that_is_too_short_for_a_rate();
  test_silence_has_nothing();
  for (bool has_project_rate : {false, true}) test_damaged_recordings_are_mapped_truly(has_project_rate);
  test_no_time_crashes_a_question();
  test_threads_can_share_a_map();
  test_misuse_is_an_exception_or_harmless();
  std::puts("All tests passed.");
}

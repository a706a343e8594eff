// Maps a 13-hour day of 4,680 takes, and times 100,000 of each question.
#include <chrono>
#include <cstdio>
#include <string>

#include "expect.hpp"
#include "test_signal.hpp"
#include "timecode_reader.hpp"

using namespace test_signal;
using timecode::to_string;

static const int takes = 4680, take_frames = 250, questions = 100000;

// Each take has a dropout of these frames.
static const int first_missing = 100, missing = 10;

struct Day {
  int sample_rate;
  // How far apart the takes' times begin. At 0, each time has a place in every take.
  int seconds_apart;

  int64_t frame_length() const { return sample_rate / 25; }

  Time time_of(int take, int frame) const {
    const int seconds = (18 * 3600 + take * seconds_apart + frame / 25) % 86400;
    return {seconds / 3600, seconds / 60 % 60, seconds % 60, frame % 25, false};
  }

  timecode::Map map() const {
    timecode::MappingReader reader(sample_rate);
    bool ended_high = false;
    for (int take = 0; take < takes; take++) {
      const Time first = time_of(take, 0);
      Tape tape = Tape{pal}.record(first.hours, first.minutes, first.seconds, 0, take_frames);
      // Each take has to begin with an edge.
      if (ended_high) tape.half_cells.flip();
      ended_high = tape.half_cells.back();
      Audio audio = play(tape, sample_rate);
      silence(audio, (first_missing + 0.5) * frame_length(), (first_missing + missing - 0.5) * frame_length());
      reader.feed(audio.samples.data(), audio.samples.size());
    }
    return reader.finish().map;
  }
};

static timecode_Source source_of(int frame) {
  return first_missing <= frame && frame < first_missing + missing ? timecode_Source_estimated : timecode_Source_read;
}

// Asks about frames at random, and returns the seconds that it took.
template <typename Ask>
static double time_questions(Ask ask) {
  std::mt19937 random(1);
  const auto start = std::chrono::steady_clock::now();
  for (int i = 0; i < questions; i++) {
    const int take = random() % takes;
    ask(take, random() % take_frames);
  }
  return std::chrono::duration<double>(std::chrono::steady_clock::now() - start).count();
}

// The arguments are the fields of a Day.
int main(int argc, char **argv) {
  EXPECT(argc == 3);
  const Day day{std::stoi(argv[1]), std::stoi(argv[2])};
  name_case("day", day.sample_rate, day.seconds_apart);
  const timecode::Map map = day.map();

  EXPECT(map.segments().size() == takes);
  for (const timecode::Segment &segment : map.segments()) {
    EXPECT(segment.frames_read == take_frames - missing && segment.frames_missing == missing);
  }

  auto start_of = [&](int take, int frame) { return (take * take_frames + frame) * day.frame_length(); };
  const double times = time_questions([&](int take, int frame) {
    const timecode::Instant instant = map.time_at(start_of(take, frame) + day.frame_length() / 2).value();
    EXPECT(to_string(instant.time) == to_string(day.time_of(take, frame)));
    EXPECT(instant.fraction == 0.5 && instant.source == source_of(frame));
  });
  const double places = time_questions([&](int take, int frame) {
    const std::vector<timecode::Place> found = map.places_of(day.time_of(take, frame));
    const bool is_repeated = day.seconds_apart == 0;
    EXPECT(found.size() == (is_repeated ? takes : 1));
    const timecode::Place &place = found[is_repeated ? take : 0];
    EXPECT(place.start == start_of(take, frame) && place.end == start_of(take, frame + 1));
    EXPECT(place.source == source_of(frame));
  });

  std::printf("Found the times in %.2f s, and the places in %.2f s.\n", times, places);
  EXPECT(times < 10 && places < 10);
}

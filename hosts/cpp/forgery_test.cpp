// Tests the built library on audio whose every frame is distorted alike, so that wrong words could
// vouch for each other.
#include <cstdio>
#include <string>

#include "expect.hpp"
#include "test_signal.hpp"
#include "timecode_reader.hpp"

using namespace test_signal;
using timecode::Event;
using timecode::to_string;

struct Outcome {
  int true_frames = 0;
  // Whether there was a wrong time or a jump.
  bool is_forged = false;
};

static Outcome read(const Tape &tape, const Audio &audio) {
  timecode::Reader reader(audio.sample_rate);
  std::vector<Event> events = reader.feed(audio.samples.data(), audio.samples.size());
  for (const Event &event : reader.finish()) events.push_back(event);

  Outcome outcome;
  for (const Event &event : events) {
    if (event.kind == timecode_Event_jump) outcome.is_forged = true;
    if (event.kind != timecode_Event_frame) continue;

    const Time &truth = tape.times.at(audio.head[(event.frame.start + event.frame.end) / 2]);
    if (to_string(event.frame.time) == to_string(truth)) {
      outcome.true_frames++;
    } else {
      outcome.is_forged = true;
    }
  }
  return outcome;
}

static void test_a_resonant_bass_cut() {
  name_case("resonant cut");
  const Tape tape = Tape{pal, true}.record(9, 30, 20, 0, 250);
  Audio audio = play(tape, 48000);
  two_pole(audio, Pass::high, 720, 1.5);
  two_pole(audio, Pass::low, 7000, 0.707);
  EXPECT(!read(tape, audio).is_forged);
}

static void test_a_steep_bass_cut_in_reverse() {
  name_case("steep cut");
  const Tape tape = Tape{pulled_down_film, true}.record(11, 33, 13, 0, 240);
  Audio audio = play(tape, 48000, -1);
  for (int i = 0; i < 2; i++) two_pole(audio, Pass::high, 335, 0.707);
  EXPECT(!read(tape, audio).is_forged);
}

static void test_a_thin_and_dull_recording() {
  for (bool uses_parity : {true, false}) {
    name_case("thin and dull", uses_parity);
    const Tape tape = Tape{pulled_down_film, true, uses_parity}.record(7, 47, 9, 0, 240);
    Audio audio = play(tape, 48000);
    for (int i = 0; i < 3; i++) high_pass(audio, 400);
    low_pass(audio, 4600);
    EXPECT(!read(tape, audio).is_forged);
  }
}

int main() {
  test_a_resonant_bass_cut();
  test_a_steep_bass_cut_in_reverse();
  test_a_thin_and_dull_recording();
  std::puts("All tests passed.");
}

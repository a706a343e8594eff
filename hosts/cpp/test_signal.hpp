// Generates timecode audio for the demo and the tests. It shares no code with the library.
#pragma once

#include <algorithm>
#include <bitset>
#include <cmath>
#include <functional>
#include <random>
#include <vector>

#include "timecode_reader.hpp"

namespace test_signal {

using timecode::Time;

struct Format {
  timecode_Rate rate;
  int numbers_per_second;
  double frames_per_second;
};

inline constexpr Format film{timecode_Rate_fps24, 24, 24};
inline constexpr Format pulled_down_film{timecode_Rate_fps24, 24, 24000.0 / 1001};
inline constexpr Format pal{timecode_Rate_fps25, 25, 25};
inline constexpr Format thirty{timecode_Rate_fps30, 30, 30};
inline constexpr Format pulled_down_thirty{timecode_Rate_fps30, 30, 30000.0 / 1001};
inline constexpr Format drop_frame{timecode_Rate_fps2997_drop, 30, 30000.0 / 1001};
inline constexpr Format drop_frame_at_thirty{timecode_Rate_fps2997_drop, 30, 30};

// The first has a format for each way of numbering frames, and the second adds 23.976.
inline constexpr Format one_format_per_rate[] = {film, pal, thirty, drop_frame};
inline constexpr Format common_formats[] = {pulled_down_film, film, pal, thirty, drop_frame};

// Gives a test's seeds each item of a list in turn.
template <typename Item, size_t count>
const Item &in_turn(const Item (&items)[count], int seed) {
  return items[seed % count];
}

inline Time next_time(Time time, const Format &format) {
  if (++time.frames < format.numbers_per_second) return time;
  time.frames = 0;
  if (++time.seconds < 60) return time;
  time.seconds = 0;
  time.minutes = (time.minutes + 1) % 60;
  if (time.minutes == 0) time.hours = (time.hours + 1) % 24;
  if (time.is_drop_frame && time.minutes % 10 != 0) time.frames = 2;
  return time;
}

// What a word has in the bits that aren't part of its time.
enum class SpareBits {
  // The user bits keep changing, since a reader mustn't depend on them.
  changing,
  // As on most generators, the user bits are 0, and the parity bit makes each word begin alike.
  parity_only,
  // Some generators leave the parity bit at 0 too.
  zero,
};

// What was recorded: each frame's time, and the 160 half cells of each.
struct Tape {
  Format format;
  SpareBits spare_bits = SpareBits::changing;
  std::vector<Time> times = {};
  std::vector<bool> half_cells = {};

  // Adds frames that count on from the one given.
  Tape &record(int hours, int minutes, int seconds, int frames, int count) {
    Time time{hours, minutes, seconds, frames, format.rate == timecode_Rate_fps2997_drop};
    for (int i = 0; i < count; i++, time = next_time(time, format)) record_frame(time);
    return *this;
  }

  void record_frame(const Time &time) {
    const int64_t digits[] = {time.frames % 10,  time.frames / 10 + (time.is_drop_frame ? 4 : 0),
                              time.seconds % 10, time.seconds / 10,
                              time.minutes % 10, time.minutes / 10,
                              time.hours % 10,   time.hours / 10};
    uint64_t data = spare_bits == SpareBits::changing ? (times.size() * 0x9E3779B97F4A7C15) & 0xF0F0F0F0F0F0F0F0 : 0;
    for (int i = 0; i < 8; i++) data |= uint64_t(digits[i]) << (8 * i);
    const int parity_bit = format.numbers_per_second == 25 ? 59 : 27;
    const bool is_even = std::bitset<64>(data).count() % 2 == 0;
    if (spare_bits == SpareBits::parity_only && is_even) data |= uint64_t(1) << parity_bit;

    bool is_high = !half_cells.empty() && half_cells.back();
    for (int bit = 0; bit < 80; bit++) {
      bool is_one = bit < 64 ? (data >> bit) & 1 : "0011111111111101"[bit - 64] == '1';
      half_cells.push_back(is_high = !is_high);
      half_cells.push_back(is_high ^= is_one);
    }
    times.push_back(time);
  }

  // Returns the mean level between two places, which are in frames and less than a half cell apart.
  double level_between(double a, double b) const {
    double low = std::min(a, b) * 160, high = std::max(a, b) * 160;
    auto level = [&](double at) { return half_cells[std::min(size_t(at), half_cells.size() - 1)] ? 1 : -1; };
    double edge = std::floor(high);
    if (edge <= low) return level(low);
    return (level(low) * (edge - low) + level(high) * (high - edge)) / (high - low);
  }
};

struct Audio {
  int sample_rate;
  std::vector<float> samples = {};
  // The place on the tape, in frames, at the start of each sample and after the last.
  std::vector<double> head = {};
};

// The signal's level before any damage.
inline constexpr double level = 0.25;

// Plays a tape until it runs out. `speed_at` takes the seconds so far, and is negative in reverse.
inline Audio play(const Tape &tape, int sample_rate, std::function<double(double)> speed_at) {
  Audio audio{sample_rate};
  const double length = tape.times.size(), rounding = 1e-6;
  audio.head.push_back(speed_at(0) < 0 ? length : 0);
  while (true) {
    double seconds = double(audio.samples.size()) / sample_rate, from = audio.head.back();
    double to = from + speed_at(seconds) * tape.format.frames_per_second / sample_rate;
    if (to < -rounding || to > length + rounding) return audio;
    audio.samples.push_back(level * tape.level_between(std::max(from, 0.0), std::max(to, 0.0)));
    audio.head.push_back(to);
  }
}

inline Audio play(const Tape &tape, int sample_rate, double speed = 1) {
  return play(tape, sample_rate, [=](double) { return speed; });
}

// Records a generator that puts each edge on the nearest of its own samples. Each recorded sample is
// the mean over its span. The generator's clock is ahead by `lead`, as a share of a recorded sample.
inline Audio play_rounded(const Tape &tape, int generator_rate, int sample_rate, double lead = 0) {
  const double pace = tape.format.frames_per_second;
  auto edge = [&](size_t half_cell) {
    return std::round(half_cell * generator_rate / (160 * pace)) * sample_rate / generator_rate - lead;
  };

  Audio audio{sample_rate, std::vector<float>(edge(tape.half_cells.size()))};
  for (size_t half_cell = 0; half_cell < tape.half_cells.size(); half_cell++) {
    const double from = std::max(edge(half_cell), 0.0), to = edge(half_cell + 1);
    for (size_t i = from; i < to && i < audio.samples.size(); i++) {
      const double share = std::min(to, i + 1.0) - std::max(from, double(i));
      audio.samples[i] += share * (tape.half_cells[half_cell] ? level : -level);
    }
  }
  for (size_t i = 0; i <= audio.samples.size(); i++) audio.head.push_back((i + lead) * pace / sample_rate);
  return audio;
}

// Turns a finished recording back to front.
inline void reverse(Audio &audio) {
  std::reverse(audio.samples.begin(), audio.samples.end());
  std::reverse(audio.head.begin(), audio.head.end());
}

// Adds white noise that's this many decibels below the signal.
inline void add_noise(Audio &audio, double decibels_below, unsigned seed = 1) {
  std::mt19937 random(seed);
  std::normal_distribution<double> noise(0, level * std::pow(10, -decibels_below / 20));
  for (float &sample : audio.samples) sample += noise(random);
}

// Adds 50 Hz hum that's this many times as strong as the signal.
inline void add_hum(Audio &audio, double strength) {
  const double step = 2 * std::acos(-1.0) * 50 / audio.sample_rate;
  for (size_t i = 0; i < audio.samples.size(); i++) audio.samples[i] += level * strength * std::sin(step * i);
}

// Adds another signal at this gain, without its first `skipped` samples.
inline void mix_in(Audio &audio, const Audio &other, double gain, size_t skipped) {
  for (size_t i = 0; i < audio.samples.size(); i++) audio.samples[i] += gain * other.samples.at(i + skipped);
}

// Both filters have one pole, as a cheap recorder's input does.
inline void low_pass(Audio &audio, double hertz) {
  const double pull = 1 - std::exp(-2 * std::acos(-1.0) * hertz / audio.sample_rate);
  double smoothed = 0;
  for (float &sample : audio.samples) sample = smoothed += (sample - smoothed) * pull;
}

inline void high_pass(Audio &audio, double hertz) {
  Audio lows{audio.sample_rate, audio.samples};
  low_pass(lows, hertz);
  for (size_t i = 0; i < audio.samples.size(); i++) audio.samples[i] -= lows.samples[i];
}

enum class Pass { low, high };

// These are the two-pole filters of the Audio EQ Cookbook.
inline void two_pole(Audio &audio, Pass pass, double hertz, double q) {
  const double angle = 2 * std::acos(-1.0) * hertz / audio.sample_rate;
  const double cosine = std::cos(angle), alpha = std::sin(angle) / (2 * q);
  const double b1 = (pass == Pass::low ? 1 - cosine : -1 - cosine) / (1 + alpha), b0 = std::abs(b1) / 2;
  const double a1 = -2 * cosine / (1 + alpha), a2 = (1 - alpha) / (1 + alpha);
  double x1 = 0, x2 = 0, y1 = 0, y2 = 0;
  for (float &sample : audio.samples) {
    const double y = b0 * (sample + x2) + b1 * x1 - a2 * y2 - a1 * y1;
    x2 = x1, x1 = sample, y2 = y1, y1 = y;
    sample = y;
  }
}

inline void silence(Audio &audio, size_t start, size_t end) {
  std::fill(audio.samples.begin() + start, audio.samples.begin() + end, 0);
}

// Puts silence in before this sample, while the play head stands still.
inline void insert_silence(Audio &audio, size_t at, size_t length) {
  const double head = audio.head[at];
  audio.samples.insert(audio.samples.begin() + at, length, 0);
  audio.head.insert(audio.head.begin() + at, length, head);
}

// Adds a pulse that rings and dies away, as a dimmer's buzz does. `strength` is against the signal.
inline void add_ringing(Audio &audio, size_t start, double strength, double hertz, double decay_samples) {
  const double step = 2 * std::acos(-1.0) * hertz / audio.sample_rate;
  for (size_t i = 0; i < 8 * decay_samples && start + i < audio.samples.size(); i++) {
    audio.samples[start + i] += level * strength * std::exp(-(i / decay_samples)) * std::sin(step * i);
  }
}

// Takes samples out, as an edit does.
inline void cut_out(Audio &audio, size_t start, size_t end) {
  audio.samples.erase(audio.samples.begin() + start, audio.samples.begin() + end);
  audio.head.erase(audio.head.begin() + start, audio.head.begin() + end);
}

// Returns frames from 10:00:00 and this one at 48 kHz, without the first `cut` samples that are played.
inline Audio clip(const Format &format, int first_frame, int count, size_t cut, double speed = 1) {
  Audio audio = play(Tape{format}.record(10, 0, 0, first_frame, count), 48000, speed);
  cut_out(audio, 0, cut);
  return audio;
}

// Adds bursts of silence, noise, inversion, clicks and bad numbers, and then filters and noise.
inline void damage_at_random(Audio &audio, std::mt19937 &random) {
  std::uniform_real_distribution<double> unit;
  if (random() % 3 == 0) low_pass(audio, 500 + 4000 * unit(random));
  if (random() % 3 == 0) high_pass(audio, 2000 * unit(random));
  add_noise(audio, 20 * unit(random), random());

  for (int bursts = random() % 40; bursts > 0; bursts--) {
    size_t start = random() % audio.samples.size(), length = std::pow(5000, unit(random));
    int kind = random() % 5;
    for (size_t i = start; i < std::min(start + length, audio.samples.size()); i++) {
      const double damaged[] = {0, 2 * unit(random) - 1, -audio.samples[i], 1, NAN};
      audio.samples[i] = damaged[kind];
    }
  }
}

}  // namespace test_signal

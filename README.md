# timecode
This is a C++ library for syncing film footage with separately recorded sound. On a shoot, SMPTE linear timecode (LTC) is often recorded on one of a camera's audio channels. Give the library that channel's samples, and it tells you the time at which the clip starts, so that your tool can line it up with the sound recordist's takes.

It reads 24, 25, 30 and 29.97 drop-frame, forward or in reverse, through noise, dropouts and drifting speed. Where the signal can't be trusted, it reports a gap. Reading the files and moving the clips are left to your tool. The library is written in Stet, so building it takes `stet`, as well as a C++17 compiler.

## Getting a clip's starting time
Feed the samples to a `MappingReader`, and ask the map that it makes for the time at sample 0. Save this as example.cpp, in this folder. It generates its audio, where your own tool would take the samples from a file.
```cpp
#include <iostream>

#include "test_signal.hpp"
#include "timecode_reader.hpp"

int main() {
  using namespace test_signal;
  Audio audio = play(Tape{pal}.record(10, 0, 0, 0, 100), 48000);  // 100 frames at 25 fps, from 10:00:00:00.
  cut_out(audio, 0, 480);  // The clip opens partway through a frame.

  timecode::MappingReader reader(48000, 25);  // These are the sample rate and the project's frame rate.
  reader.feed(audio.samples.data(), audio.samples.size());  // Call this once for each block.
  const timecode::Map map = reader.finish().map;

  if (std::optional<timecode::Instant> start = map.time_at(0)) {
    std::cout << "starts at " << timecode::to_string(start->time) << " and " << start->fraction << " of a frame, "
              << (start->source == timecode_Source_read ? "read" : "estimated") << "\n";
  } else {
    std::cout << "the starting time is unknown\n";
  }
}
```
Then build the library and the example, and run it.
```sh
stet release timecode.stet --lib c -o dist/c
c++ -std=c++17 -O2 -Idist/c -Ihosts/cpp example.cpp dist/c/libtimecode.a -o dist/example
dist/example
```
```text
starts at 10:00:00:00 and 0.25 of a frame, estimated
```
The time is estimated because the first frame is cut short, so it was counted back from the first whole one. Read the [limits](#limits) before you rely on an answer.

Your tool needs dist/c/libtimecode.a, hosts/cpp/timecode_reader.hpp, and dist/c/timecode.h, which describes every field. NOTES.md has the finer rules.

## Giving your project's rate
The library learns the frame rate from the audio, so the project's rate is optional. But a very short clip may not show its rate, and nor may the frames before an early dropout. Without a rate, nothing can be estimated from them.

Pass 24, 25 or 30 after the sample rate, to either kind of reader. A project at 23.976 gives 24, and one at 29.97 gives 30, whether or not it's drop-frame. That 30 is taken as non-drop, since drop-frame always shows its own rate. Any other value throws `std::invalid_argument`.

A frame that would have no rate then gets the project's, with the speed that goes with it, and its `is_rate_given` is true. One that shows its own rate keeps it. The map treats both alike, and a segment's `is_rate_given` is true if that of all its read frames is.

The rate is given to a stretch at a time, and each is judged alone. A stretch is frames with no learned rate that lie back to back and count in order. If any of them has a frame number as high as the project's rate or higher, as 27 is for 25, they all stay without a rate.

The project's rate has no say in which frames, gaps and jumps are reported, or when. So it's no jump if a given rate differs from the next frame's learned one.

## Asking the map other questions
| Question | Its answer |
|-|-|
| `time_at(sample)` | It gives the `time`, the `fraction` of the way through that frame, its `count` from midnight, and its `source`, which is read or estimated. It's empty if the time is unknown. |
| `places_of(time)` | It gives the `start`, `end` and `source` of each place that has that time, in the order of the audio. In the example, `map.places_of({10, 0, 2, 0, false})` finds 10:00:02:00 from sample 95520 up to 97440. |
| `segments()` | It gives each piece of unbroken play, with its `first` and `last` times, `start` and `end`, `direction`, `rate`, `frames_read`, `frames_missing`, mean `frames_per_second`, and `standard`. |

A segment's `standard` names its true rate, which is 23.976, 24, 25, 29.97, 30, 29.97 drop-frame or 30 drop-frame. It has none without a rate, with under 24 frames read, or if its mean is over 0.03% from each standard that's numbered as it is.

## Reading frame by frame
Both `feed` and `finish` return events, in the order of the audio. If those are all that you need, use a plain `Reader`, which returns the same events and keeps no map.

| Event | What it says |
|-|-|
| frame | A frame with this `time` takes the samples from `start` up to `end`, with this `direction`, `rate` and `speed` of play. |
| gap | The samples from `start` up to `end` have no timecode that can be trusted. |
| jump | The recording isn't continuous between the last frame and the one that starts at `sample`. |

A frame is held back until later ones confirm it and settle its rate, for up to about two seconds of timecode, so always call `finish`. This example builds as the first does.
```cpp
#include <iostream>

#include "test_signal.hpp"
#include "timecode_reader.hpp"

static void print(const std::vector<timecode::Event> &events) {
  for (const timecode::Event &event : events) {
    if (event.kind == timecode_Event_frame) {
      std::cout << timecode::to_string(event.frame.time) << " at " << event.frame.start << "\n";
    } else if (event.kind == timecode_Event_gap) {
      std::cout << "gap from " << event.gap.start << " to " << event.gap.end << "\n";
    } else {
      std::cout << "jump at " << event.jump.sample << "\n";
    }
  }
}

int main() {
  using namespace test_signal;
  std::vector<float> samples = play(Tape{drop_frame}.record(10, 0, 59, 28, 4), 48000).samples;

  timecode::Reader reader(48000);
  print(reader.feed(samples.data(), samples.size()));  // Call this once for each block.
  print(reader.finish());
}
```
```text
10:00:59;28 at 0
10:00:59;29 at 1601
10:01:00;02 at 3203
10:01:00;03 at 4805
```
hosts/cpp/demo.cpp is a fuller caller, with noise, drift, a dropout, an edit and reverse play. `hosts/cpp/run.sh demo` builds and runs it, and demo.txt beside it is what it prints.

## What's proved
`stet prove` checks these rules. They hold for any samples at all, with or without a project rate. They say that the answers agree with each other. **That the times, places and rates match the audio is only tested,** and so is the C++ wrapper.

Of all the events that `feed` and `finish` return for one recording:
- Every sample is in exactly one frame or one gap, in order. One gap never follows another.
- Each frame is one of three that lie back to back and count in order.
- Each jump is followed at once by three such frames. Its `from` and `to` are the times of the frames on either side of it.
- Where two frames meet in the same direction and don't count in order, there's a jump between them.
- Where two frames meet and count in drop-frame order, there's no jump, even if numbers are skipped.
- Across a gap or a turn, there's a jump exactly if the two sides learned different rates from the audio, or play couldn't have got from one to the other. That allows 2% for drift, and any rate if neither side learned one, so it can still miss a real jump. NOTES.md has the exact rule.
- Once a frame has been reported with a learned rate, one that meets it and counts on from it is reported as soon as it's read, with no gap or jump.
- A project rate changes only the frames that would have no rate. Each gets that rate and its speed, and is marked as given, unless its stretch has a number that's too high for that rate. No other frame is ever marked.
- No frame has a rate, learned or given, at which its number can't exist.
- The events are the same however the samples are split into blocks.
- Every call ends, and none overflows, reads out of range or panics, unless memory runs out or one recording passes 2^56 samples.

And of a `MappingReader` and its map:
- Its events are those of a `Reader`.
- Each sample of a reported frame has that frame's time, marked as read. No other sample is marked as read, and none outside the recording has a time.
- A time is only estimated in two kinds of gap. One opens or closes the recording, beside a frame with a rate. The other lies between two frames of the same direction and rate, with no jump reported between them. The rates may be learned or given.
- A sample has a time exactly when it's in one of that time's places, and the two agree on whether it was read. A time's places are in order, and don't overlap.
- Making the map never panics, within the same limits as above, and nor does any question, whatever numbers it's given.

The rules are in src/rules.stet and src/map_rules.stet. The claims on `feed` and `finish` are in timecode.stet, and those on the questions are in src/recording_map.stet. At run time, the wrapper checks that the sample rate is positive, that any project rate is 24, 25 or 30, and that the reader hasn't finished.

## What's only tested
Those proofs don't show that a time is right, or that anything is found in the audio. A reader that called everything one gap would meet most of them. The reading of times, places, direction, rate and speed is tested, as is that good frames are reported, and with them the jumps that they confirm. All of the test audio is generated, and none came from a real recorder. `stet test --scripts` runs the Stet tests, and the C++ ones through the scripts in test/.
- Clean audio at 16 to 192 kHz gives every frame, to within a sample (two above 48 kHz).
- A generator that puts its edges on its own samples, at 16 to 96 kHz, loses no frame but perhaps the first and the last, when it's recorded at 44.1 to 192 kHz.
- At 48 kHz, 25 fps play from 0.02 to 5 times normal speed gives every frame. Its place is only tested to within one bit of the 80.
- At 48 kHz and normal speed, no frame is lost to white noise 8 dB below the signal, hum as strong as it, a dull or sagging recording, an offset of half its level, or inverted polarity.
- Slower play and higher sample rates bear more noise. At 192 kHz, noise can be as strong as the signal, or 14 dB stronger at a twentieth of normal speed, where an occasional frame is lost.
- A dropout in drifting play is no jump, and a jump either way is found across a minute of silence.
- Hundreds of randomly damaged recordings give no wrong time and no false jump. In hundreds more that hold a real jump, it's reported once, between the right frames, except where the limits below let a small one hide.
- 30,000 recordings with the same short dropout, click or buzz in every frame give no wrong time.
- 15,000 clips with their bass cut give no wrong time and no jump, and nor do 15,000 with a quieter timecode mixed in.
- Two takes at different rates, with a stop between them, each get their own rate.
- One misread frame is never reported and is never a jump, wherever it lies in a stretch. In generated mixes of dropouts, misread frames and edits, no frame is lost that has two good ones on each side.
- No more than 62 frames are held back, so a `Reader`'s memory doesn't grow with the recording.
- `slow/day.sh` reads 13 hours at 48 kHz, which takes the library about a minute and a half on one core.

The map's proofs don't show that anything is estimated, or that an estimate is right. These are tested:
- The segments, their names, whether their rates were given, which gaps are bridged, the estimated times and places, and each fraction and count agree with a slow model of the rules, on generated mixes of dropouts, edits, turns and changes of speed. Each is tried with no project rate, and with one that may be wrong.
- In 200 randomly damaged recordings of steady play, each time that's read or estimated is the true one, at the middle of its frame. That's so with no project rate, and with the right one.
- With the right project rate, each of 300 dropouts in steady play is bridged with the true times. They lose up to 248 frames, and begin and end near a frame's edge.
- With the right project rate, a clean half-second clip gets its true starting time, whichever frame of a second it begins at.
- `slow/map_day.sh` maps 13 hours with 4,680 segments. Then 100,000 of either lookup take about 0.2 seconds. If every segment has the same times, so that each answer has 4,680 places, finding them takes about 3 seconds.

## Limits
### A wrong time can still be read
A timecode word has no checksum. So damage that changes three frames in a row in just the same way, and leaves their edges on time, still gives a wrong time.
- **Loud mains buzz can do that,** since at 25 and 30 fps it falls at the same place in each frame. In trials, ringing bursts of up to four times the signal's level did so in 4 of 200,000 recordings. A brief flip of polarity in every frame did in 2 of 100.
- **So can a second timecode on the same channel.** In trials, 3 of 300,000 five-frame clips gave a wrong time or a false jump. In each, the second timecode was at over three quarters of the first's level, and nearly in step with it. `test/forgery.sh 300000` repeats these trials and the next, and fails on those three.
- **A filter might,** though none did in 300,000 five-frame clips with their bass cut. Most of these clips, and of the mixed ones, were aimed at the cuts and levels where words are misread.
- **Very slow frames are checked less.** One of over about 250,000 samples misses the check that guards against a filter or a second timecode.
- **Timecode is read however faint it is,** even beside louder audio in the same recording. So crosstalk in a silence can give a clip's starting time.

### A whole recording can be a gap
- **Damage in every frame can leave nothing to trust.** That may be buzz, dropouts, a deep bass cut, or a second timecode at over half the level. In the trials above, about three in four of the mixed clips gave no frame, and half of the filtered ones.
- **Low sample rates bear less noise and hum.** At 16 kHz, hum as strong as the signal makes the whole recording a gap.

### A jump can be missed, late or false
- **A small jump can hide in a long gap,** such as 10 seconds in 10 minutes, since the speed may have drifted by 2%.
- **The project's rate doesn't judge whether a gap is a jump.** If neither side has learned a rate, a jump is missed where the times would fit at another one, as 1.5 seconds did across a gap of 10.
- **The end of just one second outweighs the project's rate.** So an early jump from frame 23 or 24 to the next second can pass for a lower rate, and be missed or reported late.
- **A change between non-drop rates can be seen late.** If it comes with no gap and the very next number, it's only seen at the end of that second, whose frames until then have the old rate. The same goes for one whose speed changes to match the old pace.
- **A pause is reported as a jump.** So is a wild change of speed in a gap, or rocking back by less than three frames.
- **The drop-frame flag always sets the rate.** So a stray one at 25 fps gives a jump every second.

### A rate can be wrong
- **If the project's rate isn't the clip's, the speeds, counts and estimates that rest on it can be wrong.** Only a number that's too high gives that away, so frames :10 to :17 of a 30 fps clip still get a project's 25.
- **24 played 0.1% slow is named 23.976,** since the audio is the same. So too 30 is named 29.97, and each slower one played 0.1% fast gets the faster one's name. A sample rate that's out by 0.1% does the same.

### An estimate can be wrong or missing
- **An estimate assumes steady play.** If the speed changed in a gap, or there's an edit or a turn in it that the events don't show, the estimate is wrong. Check `source` where that matters.
- **An opening or closing gap is estimated whatever it hides.** That may be held timecode, as a paused deck sends. Or it may be a jump or a turn with under three good frames beyond it, or with three of which one is in doubt.
- **Estimates only reach so far.** Times are estimated in a gap of up to 250 frames that they fit, and for 25 frames before the first one that's read and after the last. That takes a rate, so a very short clip may have no starting time unless you give your project's.

### The map takes memory
It grows with the recording, by about 100 bytes a frame. A 13-hour day at 25 fps peaks at about 150 MB. A plain `Reader` keeps none of it.

# timecode
A library for C++ that recovers SMPTE linear timecode (LTC) from recorded audio. Give it the sample rate and blocks of samples from one channel, and it returns three kinds of event, in the order of the audio:

| Event | What it says |
|-|-|
| frame | Its `time`, the samples from `start` up to `end`, and the `direction`, `rate` and `speed` of play |
| gap | The samples from `start` up to `end` have no timecode that can be trusted |
| jump | The recording isn't continuous between the last frame and the one that starts at `sample` |

It reads 24, 25, 30 and 29.97 drop-frame, forward or in reverse, and works out the rate for itself. A frame is held back until later ones confirm it and settle its rate, for up to about two seconds of timecode, so always call `finish`. NOTES.md has the finer rules.

## Using it
Save this as example.cpp. Your own tool would take its samples from a file.
```cpp
#include <iostream>

#include "test_signal.hpp"
#include "timecode_reader.hpp"

static void print(const std::vector<timecode::Event> &events) {
  for (const timecode::Event &event : events) {
    if (event.kind == timecode_Event_frame) {
      std::cout << timecode::to_string(event.frame.time) << " at " << event.frame.start << "\n";
    } else if (event.kind == timecode_Event_gap) {
      std::cout << "gap from " << event.gap.start << " to " << event.gap.end << "\n";
    } else {
      std::cout << "jump at " << event.jump.sample << "\n";
    }
  }
}

int main() {
  using namespace test_signal;
  std::vector<float> samples = play(Tape{drop_frame}.record(10, 0, 59, 28, 4), 48000).samples;

  timecode::Reader reader(48000);
  print(reader.feed(samples.data(), samples.size()));  // Call this once for each block.
  print(reader.finish());
}
```
```sh
stet release timecode.stet --lib c -o dist/c
c++ -std=c++17 -O2 -Idist/c -Ihosts/cpp example.cpp dist/c/libtimecode.a -o dist/example
dist/example
```
```text
10:00:59;28 at 0
10:00:59;29 at 1601
10:01:00;02 at 3203
10:01:00;03 at 4805
```
dist/c/timecode.h describes every field, and hosts/cpp/timecode_reader.hpp is the only other file that your tool needs. hosts/cpp/demo.cpp is a fuller caller, with noise, drift, a dropout, an edit and reverse play, and demo.txt beside it is what it prints. `test/hosts.sh` builds and runs the demo and the C++ tests.

## What's proved
For any samples at all, taking together the events that `feed` and `finish` return:
- Every sample is in exactly one frame or one gap, in order. One gap never follows another.
- Each frame is one of three that lie back to back and count in order, as the standard counts.
- Each jump is followed at once by three such frames. It comes after a frame, or a frame and a gap, and its `from` and `to` are the times of the frames on either side.
- Between one frame and the next, across a gap of any length or a turn, there's a jump exactly if their rates differ or play couldn't have got from one to the other. NOTES.md gives that rule, with its 2% for drift. It's applied to the times, places and rates that were reported, and finding those is only tested.
- Where two frames meet in the same direction and don't count in order, there's a jump between them.
- Where two frames meet and one is the next drop-frame number after the other, there's no jump between them. And once a frame has been reported with its rate, the next number is reported as soon as it's read back to back with it, with no gap or jump.
- The events are the same however the samples are split into blocks.
- Every call ends, and none overflows, reads out of range or panics, short of 2^56 samples in one recording. That doesn't cover running out of memory, or the C++ wrapper.

The rules are in src/rules.stet, and the claims on `feed` and `finish` are in timecode.stet. At run time, the wrapper checks that the sample rate is positive and that the reader hasn't finished.

## What's only tested
Those proofs don't show that the audio is read correctly, or that anything is found in it. A reader that called everything one gap would meet most of them. So it isn't proved that a time is right. The reading of times, places, direction, rate and speed is tested, as is that good frames are reported, and with them the jumps that they confirm. All of the test audio is generated, and none came from a real recorder.
- Clean audio at 16 to 192 kHz gives every frame, to within a sample (two above 48 kHz).
- At 48 kHz, 25 fps play from 0.02 to 5 times normal speed gives every frame. Its place is only tested to within one bit of the 80.
- At 48 kHz and normal speed, no frame is lost to white noise 8 dB below the signal, hum as strong as it, a dull or sagging recording, an offset of half its level, or inverted polarity. Lower sample rates bear less, and at 16 kHz that hum makes the whole recording a gap.
- Slower play and higher sample rates bear more noise. At 192 kHz, noise can be as strong as the signal, or 14 dB stronger at a twentieth of normal speed, where an occasional frame is lost.
- A dropout in drifting play is no jump, and a jump either way is found across a minute of silence.
- Hundreds of randomly damaged recordings give no wrong time and no false jump. In hundreds more that hold a real jump, it's reported once, between the right frames, except where NOTES.md lets a small one hide.
- 30,000 recordings with the same short dropout, click or buzz in every frame give no wrong time.
- Two takes at different rates, with a stop between them, each get their own rate.
- One misread frame is never reported and is never a jump, wherever it lies in a stretch. In generated mixes of dropouts, misread frames and edits, no frame is lost that has two good ones on each side.
- No more than 62 frames are held back, so memory doesn't grow with the recording.
- `slow/day.sh` reads 13 hours at 48 kHz, which takes the library about a minute on one core.

A timecode word has no checksum. So damage that changes three frames in a row in just the same way, and leaves their edges on time, still gives a wrong time. Loud mains buzz can do that, though rarely. NOTES.md has the figures.

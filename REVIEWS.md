# Reviews

## 2027-01-06, of d154b38
I called the released library from C++, with generated audio whose true times were known, at all seven standards and in both directions.
- 40,000 clean clips cut anywhere, at 16 to 192 kHz, over midnight and drop-frame's skips, with any user bits and flags. With the right project rate, each got its true starting time.
- Over 600,000 clips with a tone, an echo, clipped hum, filters, noise, random damage or a second timecode. Only the second timecode gave a wrong time.
- 36,000 with an edit, a few lost samples, a turn, dropouts in drifting play, or steps in level. None had a wrong time or rate, or a missed or false jump.
- Empty, null and tiny blocks, extreme questions to an empty map, and slow/map_day.sh. Nothing crashed or was slow.

### Bug: two timecodes on one channel can be read as a time that neither has
**Input.** A second timecode is mixed in at 60% of the first's level, two samples out of step:
```cpp
Audio a = play(Tape{pal, true}.record(10, 0, 0, 0, 250), 48000);
Audio b = play(Tape{pal, true}.record(2, 37, 21, 0, 251), 48000);
for (size_t i = 0; i < a.samples.size(); i++) a.samples[i] += 0.6 * b.samples[i + 2];
```
**Right answer.** The frame at sample 48000 of `a` is 10:00:01:00, or else a gap. SPEC.md asks for a gap where the signal can't be trusted, and rule 1 in NOTES.md forbids a wrong time.

**What it did.** It reports 10:00:02:00 to :23 from sample 47999, and 10:00:06:00 to :23 from sample 239999. The rest is gaps, and there's no jump. So all 48 frames are a second late, and they agree with each other. With a project rate of 25, the map joins them into one segment named 25, and starts the clip at 10:00:01:00. Other pairs gave a time ten hours out, or a false jump.

**How likely.** The window is narrow. I saw it with the second signal at 58% to 65% of the first and 1 to 4 samples out of step, as two generators that are locked together could be. It also happens under noise 25 dB down. The owner has accepted rare forgery by damage that repeats in every frame, and might count this as that. But README.md and NOTES.md name only buzz and other bursts, and this audio has none.

### Known gaps that could hurt, for the owner to decide
Each does what NOTES.md says, so none is counted as a bug. All are at 48 kHz. The first three happen even with the right project rate.
1. **An early jump is missed, and a false one can be reported later.** At 25 fps, record 10:00:00:05 to :23, and then 150 frames from 10:00:01:00, with a short dropout in 10:00:01:10. The first 42 frames get the rate 24, as learned, so nothing flags them, and the first one's count is 864005 where it should be 900005. The real jump isn't reported, but there's one between 10:00:01:23 and :24, where nothing broke. Should the end of just one second outweigh the project's rate?
2. **A jump can hide in a short dropout.** At 30 fps, play 12 frames from 10:00:00:10, then 6400 samples of silence, and 12 frames from 10:00:01:02. Six frames were skipped, but there's no jump, since the times would fit at 24. The map does start a new segment. Should the project's rate judge a gap where neither side has its own?
3. **Three good frames don't always confirm a jump.** At 25 fps, record 09:00:00:22 to :24, and then 100 frames from 10:00:00:00. The three are a gap, there's no jump, and sample 0 is estimated as 09:59:59:22, an hour out. The same happens at a clip's end. The owner has accepted estimates through a hidden jump, but NOTES.md describes that as one with "under three good frames".
4. **A frame gets a project rate that its number rules out,** which is NOTES.md's open question. Take 10:00:00:25 to :29 at 30 fps, with 800 samples cut off and a project rate of 25. The clip is said to start at 10:00:01:00, which is later than every frame in it. It's marked as given.

The owner has already settled these, and they behave as described. A flip of polarity in every frame forged a time in 43 of 3,000 clips. A 10-second jump hid in a 10-minute gap, and a pause was a jump. A change from 25 to 30 with no gap was seen 25 frames late. And 24 played 0.1% slow was named 23.976.

## 2027-01-06, of a74b777
The code is the same as above, so I looked elsewhere, again from C++ with generated audio in both directions.
- About a million clips through steep, resonant or stacked filters, tone controls or lopsided clipping. 49 had a wrong time, and each of those had its bass cut.
- 180,000 at only 2 to 6 samples a bit, and 1,500 at speeds from 0.02 to 5. None had a wrong time, and the 1,500 lost no frame. Clean clips at 8 to 768 kHz were read too.
- Two minutes of each of README.md's poor recordings, at each rate, and of 60 Hz hum. No frame was lost.
- Readers handed between threads or dropped unfinished, a map shared by seven threads, valgrind, a caller with floating-point traps on, denormal samples, and a recording of over 2^32 samples. Nothing crashed, leaked or was slow.

### Bug: a thin, dull recording can be read as a wrong time
**Input.** One 23.976 timecode, forward at normal speed, goes through the tests' own filters. Nothing is added to it.
```cpp
Format f{timecode_Rate_fps24, 24, 24000.0 / 1001};
Audio a = play(Tape{f, true}.record(7, 47, 9, 0, 240), 48000);
for (int i = 0; i < 3; i++) high_pass(a, 400);
low_pass(a, 4600);
```
**Right answer.** The frame at sample 2002 is 07:47:09:01, or else a gap. SPEC.md asks for a gap where the signal can't be trusted, and rule 1 in NOTES.md forbids a wrong time.

**What it did.** It reports 07:47:01:01 to :23 from sample 2001. The rest is gaps, and there's no jump, so all 23 frames are eight seconds early. With a project rate of 24, the clip starts at 07:47:01:00.

The error can also last through a clip. These two use steady tapes at 48 kHz, the usual two-pole (Audio EQ Cookbook) filters, and the right project rate. Neither has a jump.
- 250 frames of 25 fps from 09:30:20:00, through a high-pass at 720 Hz with Q 1.5 and a low-pass at 7 kHz with Q 0.707. All 197 reported frames are eight hours early, in one segment named 25.
- 240 frames of 23.976 from 11:33:13:00, in reverse, through two high-passes at 335 Hz with Q 0.707. All 200 are an hour early, in one segment named 23.976.

**How likely.** It's rare. At worst it was 20 of 100,000 half-second clips, with a random two-pole cut at each end as a small loudspeaker might give, and those were at 23.976, 24, 25 and 30. The first input fails with its cut at 400 to 410 Hz, and also under noise 40 dB down, but not 30. I never saw it with a cut below 335 Hz. The owner might count it as damage that repeats in every frame. But README.md and NOTES.md name only bursts, and README.md lists dull and sagging recordings among those that are read in full.

### Other things that could hurt, for the owner to decide
An owner could fairly want each, so none is counted as a bug. All are at 25 fps and 48 kHz, with a project rate of 25.
1. **Faint crosstalk is read as the clip's own timecode.** Take 200 frames from 10:00:00:00, silence the first half second, and mix in a timecode from 02:37:21:00 that's 60 dB down. Sample 0 is 02:37:21:00, marked as read. A jump to the loud signal follows, but README.md's way of getting a starting time doesn't look at that. Should a signal so far below the rest of its clip be trusted?
2. **Held timecode is counted back as if it ran.** Record 10:00:00:00 twenty times, as a paused deck sends it, and then let it run. Sample 0 is estimated as 09:59:59:06, though the clean audio there says 10:00:00:00. That's the accepted limit on an opening gap, but its wording doesn't mention a hold.
3. **A stray drop-frame flag at 25 fps gives a jump every second.** The frames get the drop-frame rate, as learned, at a speed of 0.83. NOTES.md does say that the flag sets the rate. Should seconds that keep ending at :24 outweigh it?
4. **A dropout that ends just inside a frame isn't bridged.** Take 300 frames from 10:00:00:00, and silence samples 106560 to 297607. 10:00:06:05 is reported six samples short, at a speed of 1.003. So the 100 missing frames don't fit the gap, and have no time, though play was steady. Only four end samples near that frame's start did this, and eight with 200 frames missing.

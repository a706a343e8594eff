# Notes

## Open questions about the spec
None.

## Rules that must always hold
1. I'm never given a wrong time as one that was read. A frame is only reported as one of at least three that lie back to back and count in order. The one accepted limit is rare forgery by damage that repeats in every frame, such as buzz, a filter or a second timecode.
2. Whatever can't be trusted is reported as a gap. Every sample is in exactly one frame or one gap, in order.
3. The numbers that drop-frame counting skips are never reported as a break.
4. A real jump is reported, once, and only after the frames that follow it confirm it. One damaged frame is a gap and never a jump.
5. The same audio gives the same answer, however it's split into blocks.
6. No audio, however bad, crashes my tool, and no question to the map does.
7. The map never passes off a guess as read, and never estimates across a jump or a turn that the events show.
8. A sample has a time exactly when it's in one of that time's places.
9. A tool that doesn't ask for a map pays nothing for it, in speed or memory. One that asks gets the same events.
10. The project's rate only fills in for a frame that would have none. It never replaces one that was learned from the audio, and is never passed off as one. With no project rate, every answer rests on the audio alone.
11. No frame is ever reported with a rate at which its number can't exist.

## Other rules
README.md gives the rest, and all of the limits.

### Events
In these, a rate is one that was learned from the audio.
- The frame rate is learned from the numbering: the drop-frame flag, or the frame at which a second ends, with two frames on each side of that end. The ends of two seconds settle it, and frames that break off after just one go by that one. It carries over a gap or a turn, unless the length of a frame changes there by over 2%, and is learned again after a jump. Frames that show no rate and carry none over have no `rate` or `speed` of their own, only their measured `frames_per_second`.
- 23.976 and non-drop 29.97 are numbered like 24 and 30, so their frames have those rates at a speed of 0.999.
- A frame's `start` is always its earliest sample in the audio. In reverse, the instant that its time names is therefore at `end`.
- The three frames that confirm a jump include the one that it lands on. In non-drop timecode it's then held with those frames until their rate is settled, or they end.
- Across a gap, it's a jump if the time on the far side doesn't fit the gap's length. The speed in the gap is taken to lie between the speeds on either side, give or take 2%, to the nearest frame. There's no third answer.
- Turning around isn't a jump, if play could have reached the new time. Nor is passing midnight. A change of frame rate is one.
- Only the drop-frame flag makes skipped numbers legal. Without it they're a jump, and with it a frame that carries a skipped number is a gap.
- While the rate is unknown, a frame at either end of a stretch is a gap if several numbers would fit there. That's one that's alone in its second, or a 24 or 25 that's the stretch's latest time.
- A frame is a gap if one edge in its data is far out of place while the rest are on time, since a click or a dropout there may have changed a digit. It's no gap if all the later edges move with it, by up to 17% of a bit, as they do when a generator rounds to its own samples.
- A frame is a gap if a bit of its time is over a quarter too long or short when it's measured between the signal's steps, and not its zero crossings.
- A frame needs the edge that closes it, so the last one before silence may be part of the gap. The start and the end of the audio count as edges.
- A gap is reported when it's over, which is with the next trusted frame or at `finish`.
- A sample that's NaN or infinite is heard as silence.
- User bits, the parity bit and the other flags are ignored, and aren't reported.

### The map
- Each reported frame is in just one segment. A segment goes on until a jump, a turn, or a gap that isn't bridged. It runs from the start of its first frame in the audio to the end of its last, so an opening or closing gap is no part of it.
- A gap is bridged if the frames on either side have the same direction and known rate with no jump between them, 1 to 250 frames are missing between their times, and that many would fill the gap to within a quarter of a frame, inclusive, at a length from each side. On either side, that's the length of the nearest frame or of the next one out. So even a gap of one sample ends a segment if no frame is missing.
- A segment's mean frames per second is the count of its read frames over their total duration.
- The 0.03% within which a segment is named for a standard is of that standard's pace, and is inclusive. The paces of 23.976 and 29.97 are 24000/1001 and 30000/1001.
- The missing frames of a bridged gap share it evenly. Each boundary is rounded down to a sample, in reverse play too.
- A gap that opens or closes the recording is estimated by counting outward from the nearest frame, if that has a rate, in frames of its length, for 25 frames at most. Counting goes through midnight and over drop-frame's skipped numbers.
- How far a sample lies through its frame is (sample − start) / length, or in reverse (end − 1 − sample) / length. That's of the whole frame, even if its place is trimmed to the recording.
- A time's places have its drop-frame flag. A time that can't exist has none, even if a field is out of range, as in hour 24 or frame −1.

### C++
- A sample rate below 1 throws `std::invalid_argument`, and using a finished reader throws `std::logic_error`. Running out of memory inside the library aborts the process.

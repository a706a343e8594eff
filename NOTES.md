# Notes

## Open questions about the spec
None.

## Rules that must always hold
1. I'm never given a wrong time as one that was read. A frame is only reported as one of at least three that lie back to back and count in order. The one accepted limit is rare forgery by damage that repeats in every frame, such as buzz, a filter or a second timecode.
2. Whatever can't be trusted is reported as a gap. Every sample is in exactly one frame or one gap, in order.
3. The numbers that drop-frame counting skips are never reported as a break.
4. A real jump is reported, once, and only after the frames that follow it confirm it. One damaged frame is a gap and never a jump.
5. The same audio gives the same answer, however it's split into blocks.
6. No audio, however bad, crashes my tool, and no question to the map does.
7. The map never passes off a guess as read, and never estimates across a jump or a turn.
8. A sample has a time exactly when it's in one of that time's places.
9. A tool that doesn't ask for a map pays nothing for it, in speed or memory. One that asks gets the same events.
10. With no project rate, no frame is given one, and every answer rests on the audio alone.
11. The project's rate never replaces one that was learned from the audio, and is never passed off as one.
12. No frame is ever reported with a rate at which its number can't exist.

## Other rules
### Events
- The frame rate is learned from the numbering: the drop-frame flag, or the frame at which a second ends. The flag always sets the rate, wherever the seconds end. 23.976 and non-drop 29.97 are numbered like 24 and 30, so their frames have those rates at a speed of 0.999. A non-drop stretch that doesn't have two frames on each side of a second's end, and doesn't carry on at the same pace from one that did, has no `rate` or `speed` of its own, only its measured `frames_per_second`.
- If the tool gives a project rate, each frame with no rate of its own gets that one and the speed that goes with it, and is marked as given. A project rate of 30 is non-drop, since drop-frame always shows its own rate.
- The exception is a stretch of reported frames that lie back to back, count in order and have no learned rate, of which any has a frame number as high as the project's rate or higher. None of them gets that rate. Each stretch is judged alone.
- The project's rate has no say in which frames, gaps and jumps are reported, or when. So in the rest of these rules on events, a rate is one that was learned. A given rate that differs from the next frame's learned one is no jump.
- A frame's `start` is always its earliest sample in the audio. In reverse, the instant that its time names is therefore at `end`.
- Three frames in a row confirm a jump, counting the one that it lands on. In non-drop timecode it's then held with those frames until their rate is settled, or they end.
- Across a gap, it's a jump if the time on the far side doesn't fit the gap's length. The speed in the gap is taken to lie between the speeds on either side, give or take 2%, to the nearest frame. There's no third answer. So a smaller jump can hide in a long gap, such as 10 seconds in 10 minutes. A pause, a wild change of speed in a gap, or rocking back by less than three frames is a jump.
- Where neither side of a gap has shown its rate, it's no jump if the time fits at any rate, even one that isn't the project's. So a jump there can pass for another rate, as 1.5 seconds did across a gap of 10.
- Turning around isn't a jump, if play could have reached the new time. Nor is passing midnight. A change of frame rate is one. If a change between non-drop rates comes with no gap and the very next number, it's only seen at the end of that second, whose frames until then have the old rate. The same goes for one whose speed changes to match the old pace.
- Only the drop-frame flag makes skipped numbers legal. Without it they're a jump, and with it a frame that carries a skipped number is a gap.
- The rate is settled by the ends of two seconds, and is learned again after a jump, or a gap or turn across which the length of a frame changes by over 2%. A stretch with just one such end goes by that one, whatever the project's rate. So a jump there from frame 23 or 24 to the next second passes for a lower rate, and is missed or reported late.
- While the rate is unknown, a frame at either end of a stretch is a gap if several numbers would fit there. That's one that's alone in its second, or a 24 or 25 that's the stretch's latest time.
- A frame is a gap if one edge in its data is far out of place while the rest are on time, since a click or a dropout there may have changed a digit. So buzz or dropouts in every frame can make a whole recording a gap. It's no gap if all the later edges move with it, by up to 17% of a bit, as they do when a generator rounds to its own samples.
- A frame is a gap if a bit of its time is over a quarter too long or short when it's measured between the signal's steps, and not its zero crossings. So a deep bass cut, or a second timecode at over half the level, can make a whole recording a gap. A frame of over about 250,000 samples isn't checked in this way.
- A burst that falls at the same place in each frame, as mains buzz does at 25 and 30 fps, can forge a digit with every edge on time. In trials, ringing bursts of up to four times the signal's level did so in 4 of 200,000 recordings, and a brief flip of polarity in every frame did in 2 of 100.
- A frame needs the edge that closes it, so the last one before silence may be part of the gap. The start and the end of the audio count as edges.
- A gap is reported when it's over, which is with the next trusted frame or at `finish`.
- Timecode is read however faint it is, even beside louder audio in the same recording.
- A sample that's NaN or infinite is heard as silence.
- User bits, the parity bit and the other flags are ignored, and aren't reported.

### The map
- The map treats a given rate like a learned one, so a segment can have frames of both kinds. It's marked as given only if all of its read frames are.
- Each reported frame is in just one segment. A segment goes on until a jump, a turn, or a gap that isn't bridged. It runs from the start of its first frame in the audio to the end of its last, so an opening or closing gap is no part of it.
- A gap is bridged if the frames on either side have the same direction and known rate with no jump between them, 1 to 250 frames are missing between their times, and that many would fill the gap to within a quarter of a frame, inclusive, at a length from each side. On either side, that's the length of the nearest frame or of the next one out. So even a gap of one sample ends a segment if no frame is missing.
- A segment's mean frames per second is the count of its read frames over their total duration.
- A segment is named for the standard that's numbered as it is, and whose pace is within 0.03% of its mean. That's 0.03% of the pace, inclusive, and the paces of 23.976 and 29.97 are 24000/1001 and 30000/1001. There's no name without a rate, or with under 24 frames read.
- The missing frames of a bridged gap share it evenly. Each boundary is rounded down to a sample, in reverse play too.
- A gap that opens or closes the recording is estimated by counting outward from the nearest frame, if that has a rate, in frames of its length, for 25 frames at most. Counting goes through midnight and over drop-frame's skipped numbers.
- In rule 7, a jump or a turn is one that the events show. One with under three good frames on its outer side is only an opening or closing gap, and so is one with three of which one is in doubt. So is held timecode at either end of the recording. The map counts on through such a gap, and marks the answer as estimated.
- How far a sample lies through its frame is (sample − start) / length, or in reverse (end − 1 − sample) / length. That's of the whole frame, even if its place is trimmed to the recording.
- A time's places have its drop-frame flag. A time that can't exist has none, even if a field is out of range, as in hour 24 or frame −1.

### C++
- A sample rate below 1, or a project rate other than 24, 25 or 30, throws `std::invalid_argument`, and using a finished reader throws `std::logic_error`. Running out of memory inside the library aborts the process.

# Notes

## Open questions about the spec
- **Is a rare wrong time under loud buzz acceptable?** It breaks rule 1. A burst that falls at the same place in each frame, as mains buzz does at 25 and 30 fps, can forge a digit with every edge on time. In trials, ringing bursts of up to four times the signal's level did so in 4 of 200,000 recordings, and a brief flip of polarity in every frame did in 2 of 100. Refusing any frame with a loud burst, or checking parity, would catch some more, but would lose good frames or generators that don't set parity.
- **Should the tool give the frame rate, if it knows it?** It doesn't now, so three things can go wrong. In a short stretch, a jump from frame 23 or 24 to the next second is missed, and gives a wrong rate and speed. Between two stretches with no rate, a jump can pass for another rate, as 1.5 seconds did across a gap of 10. And a new rate is seen up to a second late if its time runs on with no gap, or its speed changes to match the old pace.
- **Should a gap that can't be judged say so?** Now it's either a jump or not. A jump of under 2% of the gap is missed, such as 10 seconds in 10 minutes. A pause, or rocking back by less than three frames, is reported as a jump though the recording is whole. The frames on both sides still have the right times. The alternative is a third answer, "unknown".
- **The tool gives no frame rate, so what is speed measured against?** The rate is read from the numbering: the drop-frame flag, or the frame at which a second ends. 23.976 and non-drop 29.97 are numbered like 24 and 30, so they read as those rates at a speed of 0.999. A non-drop stretch that doesn't have two frames on each side of a second's end, and doesn't carry on at the same pace from one that did, has no `rate` or `speed`, only its measured `frames_per_second`.
- **Where does a frame begin in reverse play?** `start` is always its earliest sample in the audio. In reverse, the instant that its time names is therefore at `end`.
- **How many frames confirm a jump?** Three in a row, counting the one that it lands on. In non-drop timecode it's then held with those frames until their rate is settled, or they end.

## Rules that must always hold
1. I'm never given a wrong time. A frame is only reported as one of at least three that lie back to back and count in order.
2. Whatever can't be trusted is reported as a gap. Every sample is in exactly one frame or one gap, in order.
3. The numbers that drop-frame counting skips are never reported as a break.
4. A real jump is reported, once, and only after the frames that follow it confirm it. One damaged frame is a gap and never a jump.
5. The same audio gives the same answer, however it's split into blocks.
6. No audio, however bad, crashes my tool.

## Other rules
- Across a gap, it's a jump if the time on the far side doesn't fit the gap's length. The speed in the gap is taken to lie between the speeds on either side, give or take 2%, to the nearest frame. So a smaller jump can hide in a long gap, and a pause or a wild change of speed in a gap is a jump.
- Where neither side of a gap has shown its rate, it's no jump if the time fits at any rate.
- Turning around isn't a jump, if play could have reached the new time. Nor is passing midnight. A change of frame rate is one. If a change between non-drop rates comes with no gap and the very next number, it's only seen at the end of that second, whose frames until then have the old rate.
- Only the drop-frame flag makes skipped numbers legal. Without it they're a jump, and with it a frame that carries a skipped number is a gap.
- The rate is settled by the ends of two seconds, and is learned again after a jump, or a gap or turn across which the length of a frame changes by over 2%. A stretch with just one such end goes by that one, so a jump there from frame 23 or 24 to the next second passes for a lower rate.
- While the rate is unknown, a frame at either end of a stretch is a gap if several numbers would fit there. That's one that's alone in its second, or a 24 or 25 that's the stretch's latest time.
- A frame is a gap if one edge in its data is far out of place while the rest are on time, since a click or a dropout there may have changed a digit. So buzz or dropouts in every frame can make a whole recording a gap.
- A frame needs the edge that closes it, so the last one before silence may be part of the gap. The start and the end of the audio count as edges.
- A gap is reported when it's over, which is with the next trusted frame or at `finish`.
- A sample that's NaN or infinite is heard as silence.
- User bits, the parity bit and the other flags are ignored, and aren't reported.
- In C++, a sample rate below 1 throws `std::invalid_argument`, and using a finished reader throws `std::logic_error`. Running out of memory inside the library aborts the process.

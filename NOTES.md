# Notes

## Open questions about the spec
- **The tool gives no frame rate, so what is speed measured against?** The rate is read from the numbering: the drop-frame flag, or the frame at which a second ends. 23.976 and non-drop 29.97 are numbered like 24 and 30, so they read as those rates at a speed of 0.999. A stretch that's too short to show its rate has no `rate` or `speed`, only its measured `frames_per_second`.
- **Where does a frame begin in reverse play?** `start` is always its earliest sample in the audio. In reverse, the instant that its time names is therefore at `end`.
- **How many frames confirm a jump?** Three in a row, counting the one that it lands on.

## Rules that must always hold
1. I'm never given a wrong time. A frame is only reported as one of at least three that lie back to back and count in order.
2. Whatever can't be trusted is reported as a gap. Every sample is in exactly one frame or one gap, in order.
3. The numbers that drop-frame counting skips are never reported as a break.
4. A real jump is reported, once, and only after the frames that follow it confirm it. One damaged frame is a gap and never a jump.
5. The same audio gives the same answer, however it's split into blocks.
6. No audio, however bad, crashes my tool.

// Recovers SMPTE linear timecode from recorded audio.

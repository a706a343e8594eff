# timecode
A library for C++ that recovers SMPTE linear timecode (LTC) from recorded audio.

// Names the standard that a stretch of timecode keeps to, from its numbering and its pace.

import ./counting { Rate }
import ./timeline { SampleRate }

// A way of numbering frames, together with the pace at which they go by.
pub table Standard | rate: Rate    | frames_in_1001_seconds: Int {
  fps23976         | :fps24        | 24_000
  fps24            | :fps24        | 24_024
  fps25            | :fps25        | 25_025
  fps2997          | :fps30        | 30_000
  fps30            | :fps30        | 30_030
  fps2997_drop     | :fps2997_drop | 30_000
  fps30_drop       | :fps2997_drop | 30_030
}

const min_frames = 24

// This is in ten-thousandths of a standard's pace. Two that are numbered alike are ten apart, so at
// most one fits.
const tolerance = 3

// Returns the standard of frames that took this many samples in all.
pub fn standard_of(rate: Rate, frames: Size, samples: Size, sample_rate: SampleRate) -> Standard? {
  if frames < min_frames { return none }

  Standard.all.first_where(standard => {
    standard.rate == rate and standard.has_pace(frames, samples, sample_rate)
  })
}

// It compares whole numbers, so that a mean that's right at the limit isn't left to rounding.
fn Standard.has_pace(self, frames: Size, samples: Size, sample_rate: SampleRate) -> Bool {
  expected = i128(samples) * @frames_in_1001_seconds
  scale = 1001 * 10_000
  least = (expected * (10_000 - tolerance) + scale - 1) / scale
  most = expected * (10_000 + tolerance) / scale
  least <= i128(frames) * sample_rate <= most
}

// Reads words from the signal at one degree of smoothing, and checks them against its steps.

import ./framer { Framer, Reading }
import ./slicer { Slicer }
import ./waveform { Waveform }
import ./word { word_half_cells }

// The last lane averages 256 samples, which suits a tenth of normal speed at 192 kHz.
pub const lane_count = 8

// A lane's place in the row. Each has twice the stride of the one before.
type Depth = Int where 0 <= it < lane_count

// A lane takes a level for each `stride` samples, which is their mean, and its waveform keeps those
// as they come. It finds its edges in the mean of each level and the one before. Those means are
// still a stride apart, but they overlap, and each covers two strides.
pub type Lane {
  stride: F64,
  waveform: Waveform,
  previous: F64 = 0.0,
  slicer: Slicer = Slicer(),
  framer: Framer = Framer(),
}

pub fn Lane.new(depth: Depth) -> Lane {
  stride = F64(1 << depth)
  Lane { stride, waveform: Waveform(stride) }
}

// Takes the next level, which makes this many, and returns the mean of it and the one before.
pub fn Lane.smooth(edit self, level: F64, count: Size) -> F64 {
  @waveform.add(level, count)
  (level + replace(edit @previous, level)) / 2.0
}

// Takes that mean, and returns the position in samples of the edge that it confirms, if any.
pub fn Lane.find_edge(edit self, mean: F64) -> F64? { max(try @slicer.add(mean), 0.0) * @stride }

// Takes an edge's position in samples, and returns the word that it completes, if any.
pub fn Lane.add_edge(edit self, position: F64) -> Reading? {
  reading = try @framer.add_edge(position)
  if @blurs(reading) { none } else { reading }
}

// A lane that averages over more than half a bit all but erases a 1. It can then smooth a short
// dropout into a well-timed 0, so only the first lane, which has none to defer to, may try.
fn Lane.blurs(self, reading: Reading) -> Bool {
  half_cell = (reading.end - reading.start) / F64(word_half_cells)
  @stride > 1.0 and 2.0 * @stride > half_cell
}

// Checks a word against the signal's steps, in the lane with the most detail that still holds it.
// One that's too slow for them all, at over 250,000 samples, goes by its crossings alone.
pub fn is_borne_out(reading: Reading, lanes: [Lane]) -> Bool {
  judge = lanes.first_where(lane => lane.waveform.holds(reading)) else return true
  judge.waveform.bears_out(reading)
}

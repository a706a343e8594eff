// Turns samples into sightings of frames, whatever the speed of play.
//
// Noise calls for as much smoothing as the signal can bear, but that depends on its speed, which
// isn't known until it has been read. So several lanes read it at once, each with twice the
// smoothing of the one before and half as many samples. Together they cost twice what the first
// does, and there's no lock to lose when the speed changes.

import ./framer { Framer, Reading }
import ./sighting { Sighting }
import ./slicer { Slicer }
import ./waveform { Waveform }

// The last lane averages 256 samples, which suits a tenth of normal speed at 192 kHz.
const lane_count = 8

// A lane's place in the row. Each of its levels is the mean of `2 << depth` samples.
type Depth = Int where 0 <= it < lane_count

type Lane {
  waveform: Waveform = Waveform(1.0),
  previous: F64 = 0.0,
  slicer: Slicer = Slicer(),
  framer: Framer = Framer(),
}

pub type Scanner {
  lanes: [Lane; lane_count],
  pub readonly sample_count: Size = 0,
  // This is the end of the last sighting.
  pub readonly sighted_to: Size = 0,
}
  claim @sighted_to <= @sample_count

pub fn Scanner.new() -> Scanner {
  var lanes = [Lane {}; lane_count]
  for depth in 1..lane_count { lanes[depth].waveform = Waveform(F64(1 << depth)) }
  Scanner { lanes }
}

// Sightings come in order, and never overlap.
pub spec fn Scanner.has_moved_on(self, from: Int, found: Sighting?) -> Bool {
  if found is some(sighting) {
    from <= sighting.start and @sighted_to == sighting.end
  } else {
    @sighted_to == from
  }
}

// Takes the next sample, and returns the frame that it completes, if any. A sample that isn't a
// finite number is damage, and is heard as silence.
pub fn Scanner.add(edit self, sample: F32) -> Sighting? {
  claim @sample_count == old @sample_count + 1
  claim @has_moved_on(old @sighted_to, result)

  @sample_count = Size.of(@sample_count + 1) else too_many_samples()

  var level = if sample.is_finite() { F64(sample) } else { 0.0 }, found: Sighting? = none
  for depth in 0..lane_count {
    edit lane = @lanes[depth]
    lane.waveform.add(level, @sample_count >> depth)
    level = (level + replace(edit lane.previous, level)) / 2.0
    if lane.slicer.add(level) is some(edge) {
      reading = lane.framer.add_edge(max(edge, 0.0) * F64(1 << depth))
      if found is none and reading is some(word) { found = @accept(word, depth) }
    }

    // Every other level goes on to the next lane.
    if (@sample_count >> depth) & 1 == 1 { break }
  }

  found
}

// This is the library's only panic. At 192 kHz, it takes over 10,000 years of audio.
pub fn too_many_samples() -> never { panic("a recording has more than 2^56 samples") }

// The end of the audio counts as an edge, so this returns the frame that it completes, if any.
pub fn Scanner.finish(edit self) -> Sighting? {
  claim @sample_count == old @sample_count
  claim @has_moved_on(old @sighted_to, result)

  for depth in 0..lane_count {
    reading = @lanes[depth].framer.add_edge(F64(@sample_count)) else continue
    if @accept(reading, depth) is some(sighting) { return sighting }
  }

  none
}

// Several lanes usually read the same word. The one with the least smoothing is both the first to
// finish and the most exact, so the others are dropped here.
fn Scanner.accept(edit self, reading: Reading, depth: Depth) -> Sighting? {
  if depth > 0 and blurs(reading, depth) { return none }

  var start = @nearest_sample(reading.start)
  end = @nearest_sample(reading.end)

  // Lanes disagree a little about the edge that two frames share, but by less than half a bit.
  if (start - @sighted_to).abs() <= (end - start) / 160 { start = @sighted_to }
  if not @sighted_to <= start < end or not @is_borne_out(reading) { return none }

  @sighted_to = end
  Sighting { time: reading.time, direction: reading.direction, start, end }
}

// The lane with the most detail that still holds a word judges it. One that's too slow for them
// all, at over 250,000 samples, goes by its crossings alone.
fn Scanner.is_borne_out(self, reading: Reading) -> Bool {
  judge = @lanes.first_where(lane => lane.waveform.holds(reading)) else return true
  judge.waveform.bears_out(reading)
}

// A lane that averages over more than half a bit all but erases a 1. It can then smooth a short
// dropout into a well-timed 0, so only the first lane, which has none to defer to, may try.
fn blurs(reading: Reading, depth: Depth) -> Bool {
  F64(2 << depth) > (reading.end - reading.start) / 160.0
}

fn Scanner.nearest_sample(self, position: F64) -> Size {
  position.round().to_int_clamped(0, @sample_count)
}

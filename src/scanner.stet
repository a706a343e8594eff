// Turns samples into sightings of frames, whatever the speed of play.
//
// Noise calls for as much smoothing as the signal can bear, but that depends on its speed, which
// isn't known until it has been read. So several lanes read it at once, each with twice the
// smoothing of the one before and half as many samples. Together they cost twice what the first
// does, and there's no lock to lose when the speed changes.

import ./framer { Reading }
import ./lane { Lane, is_borne_out, lane_count }
import ./sighting { Sighting }
import ./word { word_half_cells }

pub type Scanner {
  lanes: [Lane; lane_count],
  pub readonly sample_count: Size = 0,
  // This is the end of the last sighting.
  pub readonly sighted_to: Size = 0,
}
  claim @sighted_to <= @sample_count

pub fn Scanner.new() -> Scanner {
  Scanner { lanes: [Lane(0), Lane(1), Lane(2), Lane(3), Lane(4), Lane(5), Lane(6), Lane(7)] }
}

// Sightings come in order, and never overlap.
pub spec fn Scanner.has_moved_on(self, from: Int, found: Sighting?) -> Bool {
  if found is some(sighting) {
    from <= sighting.start and @sighted_to == sighting.end
  } else {
    @sighted_to == from
  }
}

// Takes the next sample, and returns the frame that it completes, if any. A sample that isn't a
// finite number is damage, and is heard as silence.
pub fn Scanner.add(edit self, sample: F32) -> Sighting? {
  claim @sample_count == old @sample_count + 1
  claim @has_moved_on(old @sighted_to, result)

  @sample_count = Size.of(@sample_count + 1) else too_many_samples()

  var level = if sample.is_finite() { F64(sample) } else { 0.0 }, found: Sighting? = none
  for depth in 0..lane_count {
    edit lane = @lanes[depth]
    count = @sample_count >> depth
    level = lane.smooth(level, count)
    if lane.find_edge(level) is some(edge) {
      reading = lane.add_edge(edge)
      if found is none and reading is some(word) { found = @accept(word) }
    }

    // Every other mean goes on to the next lane, so those don't overlap.
    if count & 1 == 1 { break }
  }

  found
}

// This is the library's only panic. At 192 kHz, it takes over 10,000 years of audio.
pub fn too_many_samples() -> never { panic("a recording has more than 2^56 samples") }

// The end of the audio counts as an edge, so this returns the frame that it completes, if any.
pub fn Scanner.finish(edit self) -> Sighting? {
  claim @sample_count == old @sample_count
  claim @has_moved_on(old @sighted_to, result)

  for depth in 0..lane_count {
    reading = @lanes[depth].add_edge(F64(@sample_count)) else continue
    if @accept(reading) is some(sighting) { return sighting }
  }

  none
}

// Makes a word the latest sighting, if it's new and the signal's steps bear it out.
fn Scanner.accept(edit self, reading: Reading) -> Sighting? {
  sighting = try @sighting_if_new(reading)
  if not is_borne_out(reading, @lanes) { return none }

  @sighted_to = sighting.end
  sighting
}

// Several lanes usually read the same word. The one with the least smoothing is both the first to
// finish and the most exact, so this returns none for the others, which overlap its sighting.
fn Scanner.sighting_if_new(self, reading: Reading) -> Sighting? {
  (start, end) = @samples_of(reading)
  if not @sighted_to <= start < end { return none }
  Sighting { time: reading.time, direction: reading.direction, start, end }
}

// Returns where a word starts and ends. Lanes disagree about the edge that two frames share, but by
// less than half a bit, so a word that's that near the last sighting starts where it ended.
fn Scanner.samples_of(self, reading: Reading) -> (Size, Size) {
  (start, end) = (@nearest_sample(reading.start), @nearest_sample(reading.end))
  meets_last = (start - @sighted_to).abs() <= (end - start) / word_half_cells
  (if meets_last { @sighted_to } else { start }, end)
}

fn Scanner.nearest_sample(self, position: F64) -> Size {
  position.round().to_int_clamped(0, @sample_count)
}

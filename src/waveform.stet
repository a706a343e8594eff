// Checks a word against the shape of the signal that it was read from.
//
// A zero crossing isn't always where the signal stepped. A bass cut makes a level sag through zero
// early, and a second timecode can hold it near zero until late. If that moves an edge far enough,
// a 1 is read in the cell next to its own. It happens alike in every frame, so the wrong words
// vouch for each other. But the steps stay where they were, and show that the cells don't fit.

import ./framer { Edge, Reading }
import ./word { word_bits }

// A frame takes more than half of these in the first lane that can hold it, so over 12 to a cell.
const levels_kept = 2048

// These are fractions of a cell. A step is measured over `step_width` on each side, and is looked
// for up to `reach` from its crossing.
const step_width = 0.25
const reach = 0.5
const max_cell_error = 0.25

// A step only overrules a crossing if it's this many times as high. Noise seldom makes one that is.
const overruling_ratio = 1.5

// A place between two levels, counted from the start of the audio.
type Place = Int where -(1 << 57) <= it <= 1 << 57

// The latest stretch of a signal. Each of its levels is the mean of `stride` samples.
pub type Waveform {
  stride: F64,
  // This is a ring. Its first zeros are the silence before the audio.
  levels: Box<[F32; levels_kept]> = Box.of([0.0; levels_kept]),
  count: Size = 0,
}

pub fn Waveform.new(stride: F64) -> Waveform { Waveform { stride } }

// Takes the next level, which makes this many.
pub fn Waveform.add(edit self, level: F64, count: Size) {
  @levels.value[(count - 1).floor_mod(levels_kept)] = F32(level)
  @count = count
}

// Returns whether it still has all of this word, and the cell before it.
pub fn Waveform.holds(self, reading: Reading) -> Bool {
  F64(@count - levels_kept) <= reading.start / @stride - @cell_of(reading)
}

// Returns whether each cell of the word's time is still one cell long, when it's measured between
// the signal's steps.
pub fn Waveform.bears_out(self, reading: Reading) -> Bool {
  cell = @cell_of(reading)
  width = (cell * step_width).round().to_int_clamped(1, levels_kept)

  // A word doesn't know its polarity, so its edges vote.
  var votes = 0.0
  for (edge, _) in reading.time_cells { votes += edge.sign * @step_at(@place_of(edge), width) }
  search = Search {
    width,
    reach: (cell * reach).to_int_clamped(0, levels_kept),
    polarity: if votes < 0.0 { -1.0 } else { 1.0 },
  }

  reading.time_cells.all(((a, b)) => {
    length = (@step_near(b, search) - @step_near(a, search)).abs()
    (length - cell).abs() <= cell * max_cell_error
  })
}

type LevelCount = Int where 0 <= it <= levels_kept

type Search { width: LevelCount, reach: LevelCount, polarity: F64 }

// Returns where the signal really stepped, for an edge that was put at its crossing.
fn Waveform.step_near(self, edge: Edge, search: Search) -> F64 {
  Search { width, polarity, .. } = search
  crossing = @place_of(edge)
  sign = edge.sign * polarity
  first = crossing - search.reach

  var found = edge.position / @stride, highest = overruling_ratio * sign * @step_at(crossing, width)
  var step = @step_at(first, width)
  for place in first..=min(crossing + search.reach, @count - width) {
    if sign * step > highest { (found, highest) = (F64(place), sign * step) }
    step += @level(place + width) - 2.0 * @level(place) + @level(place - width)
  }

  found
}

// Returns the sum of `width` levels after this place, less that of as many before it.
fn Waveform.step_at(self, place: Place, width: LevelCount) -> F64 {
  var step = 0.0
  for i in 0..width { step += @level(place + i) - @level(place - 1 - i) }
  step
}

fn Waveform.level(self, index: Int) -> F64 { F64(@levels.value[index.floor_mod(levels_kept)]) }

fn Waveform.place_of(self, edge: Edge) -> Size {
  (edge.position / @stride).round().to_int_clamped(0, @count)
}

// Returns how many levels one of this word's cells takes.
fn Waveform.cell_of(self, reading: Reading) -> F64 {
  (reading.end - reading.start) / F64(word_bits) / @stride
}

// Finds timecode words in a stream of edges, at any speed and in either direction.
//
// Nothing is carried from one word to the next. Each takes its speed from its own sync word, so the
// first whole word after a dropout can be read.

import ./counting { Time }
import ./word { Word, data_bits, sync_intervals, time_bits }

pub type Direction = forward | reverse

// A word that was read, which may still be wrong. It runs from one edge to another, and those are
// positions in the audio, in samples.
pub data Reading {
  time: Time,
  direction: Direction,
  start: F64,
  end: F64,
  // The edges around each bit of the time, except bit 0, which can't be wrong and count in order.
  time_cells: List<(Edge, Edge)>,
}

// `sign` is 1 or -1, and is the same for a word's edges that go the same way.
pub data Edge { position: F64, sign: F64 }

// A word has at most 160 intervals.
const edges_kept = 256

pub type Framer {
  // A ring of the latest edges. Its first zeros make the start of the audio count as one.
  edges: [F64; edges_kept] = [0.0; edges_kept],
  newest: u8 = 0,
  reversed: Word? = none,
}

pub fn Framer.new() -> Framer { Framer {} }

// Takes the next edge, and returns the word that it completes, if any.
pub fn Framer.add_edge(edit self, position: F64) -> Reading? {
  @newest +%= 1
  @edges[@newest] = position

  reading = @continue_reversed() else @read_forward()
  if @find_reversed_sync() is some(reversed) { @reversed = reversed }
  reading
}

fn Framer.edge(self, age: u8) -> F64 { @edges[@newest -% age] }

// Returns the interval that ends at the edge of this age.
fn Framer.interval(self, age: u8) -> F64 { @edge(age) - @edge(age +% 1) }

// Begins a word on the guess that the latest intervals are its sync word.
fn Framer.begin_word(self) -> Word { Word(@edge(0) - @edge(sync_intervals)) }

// In forward play the sync word comes last, so the word is read back through the ring.
fn Framer.read_forward(self) -> Reading? {
  var word = @begin_word()
  for age in 0..edges_kept - 1 {
    match word.add(@interval(u8(age))) {
      :unfinished => {}
      :broken => break
      :complete => return @reading_of(word, :forward)
    }
  }

  none
}

// In reverse play the sync word comes first, so the rest is read as it arrives.
fn Framer.find_reversed_sync(self) -> Word? {
  var word = @begin_word()
  for age in reverse 0..sync_intervals {
    if word.add(@interval(u8(age))) is :broken { return none }
  }

  word
}

fn Framer.continue_reversed(edit self) -> Reading? {
  var reversed = try @reversed.take()
  match reversed.add(@interval(0)) {
    :unfinished => {
      @reversed = reversed
      none
    }
    :broken => none
    :complete => @reading_of(reversed, :reverse)
  }
}

// Takes a complete word, which ends at the newest edge.
fn Framer.reading_of(self, word: Word, direction: Direction) -> Reading? {
  time = try word.time()
  intervals = u8(sync_intervals + data_bits + word.bits.count_ones())

  var time_cells = List<(Edge, Edge)>(), age: u8 = if direction is :forward { intervals } else { 0 }
  time_cells.reserve(32)
  for bit in 0..data_bits {
    taken: u8 = if (word.bits >> bit) & 1 == 1 { 2 } else { 1 }
    next = if direction is :forward { age -% taken } else { age +% taken }
    if bit > 0 and (time_bits >> bit) & 1 == 1 {
      time_cells.push((@signed_edge(age), @signed_edge(next)))
    }

    age = next
  }

  Reading { time, direction, start: @edge(intervals), end: @edge(0), time_cells }
}

fn Framer.signed_edge(self, age: u8) -> Edge {
  Edge { position: @edge(age), sign: if age % 2 == 0 { 1.0 } else { -1.0 } }
}

// Finds timecode words in a stream of edges, at any speed and in either direction.
//
// Nothing is carried from one word to the next. Each takes its speed from its own sync word, so the
// first whole word after a dropout can be read.

import ./counting { Time }
import ./word { Word, sync_intervals }

pub type Direction = forward | reverse

// A word that was read, which may still be wrong. It runs from one edge to another, and those are
// positions in the audio, in samples.
pub data Reading { time: Time, direction: Direction, start: F64, end: F64 }

// A word has at most 160 intervals.
const edges_kept = 256

type ReversedWord { word: Word, start: F64 }

pub type Framer {
  // A ring of the latest edges. Its first zeros make the start of the audio count as one.
  edges: [F64; edges_kept] = [0.0; edges_kept],
  newest: u8 = 0,
  reversed: ReversedWord? = none,
}

pub fn Framer.new() -> Framer { Framer {} }

// Takes the next edge, and returns the word that it completes, if any.
pub fn Framer.add_edge(edit self, position: F64) -> Reading? {
  @newest +%= 1
  @edges[@newest] = position

  reading = @continue_reversed() else @read_forward()
  if @find_reversed_sync() is some(reversed) { @reversed = reversed }
  reading
}

fn Framer.edge(self, age: u8) -> F64 { @edges[@newest -% age] }

// Returns the interval that ends at the edge of this age.
fn Framer.interval(self, age: u8) -> F64 { @edge(age) - @edge(age +% 1) }

// Begins a word on the guess that the latest intervals are its sync word.
fn Framer.begin_word(self) -> Word { Word(@edge(0) - @edge(sync_intervals)) }

// In forward play the sync word comes last, so the word is read back through the ring.
fn Framer.read_forward(self) -> Reading? {
  var word = @begin_word()
  for age in 0..edges_kept - 1 {
    match word.add(@interval(u8(age))) {
      :unfinished => {}
      :broken => break
      :complete => {
        start = @edge(u8(age + 1))
        return Reading { time: try word.time(), direction: :forward, start, end: @edge(0) }
      }
    }
  }

  none
}

// In reverse play the sync word comes first, so the rest is read as it arrives.
fn Framer.find_reversed_sync(self) -> ReversedWord? {
  var word = @begin_word()
  for age in reverse 0..sync_intervals {
    if word.add(@interval(u8(age))) is :broken { return none }
  }

  ReversedWord { word, start: @edge(sync_intervals) }
}

fn Framer.continue_reversed(edit self) -> Reading? {
  var reversed = try @reversed.take()
  match reversed.word.add(@interval(0)) {
    :unfinished => {
      @reversed = reversed
      none
    }
    :broken => none
    :complete => {
      time = try reversed.word.time()
      Reading { time, direction: :reverse, start: reversed.start, end: @edge(0) }
    }
  }
}

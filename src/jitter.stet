// Tells a click from the harmless things that move a word's edges, such as a generator's slip.
//
// Noise and filters move all of a word's edges, so a cell's limits have to be wide. A click or a
// dropout can change bits within those limits, and if it comes every frame, as mains buzz does, the
// wrong words vouch for each other. What gives it away is that the other edges are on time.

// How far a word's intervals were from their expected lengths, in fractions of a cell.
pub type Jitter {
  most_over: F64 = 0.0,
  most_under: F64 = 0.0,
  total: F64 = 0.0,
  count: F64 = 0.0,
  // Every half cell in the sync word was off by at least this much.
  unevenness: F64 = 0.5,
}

pub fn Jitter.new() -> Jitter { Jitter {} }

// Takes the error of an interval in the word's data.
pub fn Jitter.add_data(edit self, error: F64) {
  @most_over = max(@most_over, error)
  @most_under = max(@most_under, -error)
  @total += error.abs()
  @count += 1.0
}

// Takes the error of a half cell in the sync word.
pub fn Jitter.add_sync_half(edit self, error: F64) { @unevenness = min(@unevenness, error.abs()) }

// What best explains a word's worst error. Only a click can have changed its bits unseen.
pub type Cause = rounding | noise | slip | click

// It's a click if nothing harmless explains it. `cell` is a cell's length in samples.
pub fn Jitter.cause(self, cell: F64) -> Cause {
  worst = max(@most_over, @most_under)

  // The recorder's rounding moves an edge by about a sample. A generator may round to its own
  // samples too, which at 48 kHz are up to 5% of a cell.
  if worst * cell <= 1.25 or worst <= 0.065 { return :rounding }

  // Noise moves every edge, so its worst error is within ten times the mean.
  if worst * @count <= 10.0 * @total { return :noise }

  // A slower generator gains or loses one of its samples now and then. At 16 kHz that's up to 15%
  // of a cell, and recording it adds a little.
  max_slip = 0.17

  // The later edges all move with a slip, but a click moves one alone, so another interval is off
  // the other way. A slip has only a small rebound, from two things. The expected cell follows it a
  // little, and a cell of an odd number of samples has uneven halves, as the sync word shows.
  rebound = min(@most_over, @most_under)
  max_rebound = 1.0 / 3.0 * worst + @unevenness
  if worst <= max_slip and rebound <= max_rebound { :slip } else { :click }
}

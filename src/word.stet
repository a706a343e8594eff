// Reads one 80-bit timecode word from the spacing of its edges.
//
// Each bit has a cell of its own, with an edge at both ends, and a 1 has another in the middle. So
// an interval between edges is either a whole cell or half of one.

import ./counting { FrameNumber, Hour, Minute, Second, Time }

pub const word_bits = 80
pub const data_bits = 64

// The bits that `Word.time` reads.
pub const time_bits: u64 = 0x030f_070f_070f_070f

// Bits 64 to 79 of every word, with bit 64 lowest. They take 29 intervals.
const sync_word = 0b1011_1111_1111_1100
pub const sync_bits = word_bits - data_bits
pub const sync_intervals = 29

// These are fractions of a cell.
const min_half = 0.2
const max_half = 0.75
const min_whole = 0.65
const max_whole = 1.35

// How far each bit pulls the expected cell toward its own length, so as to follow a drifting speed.
const tracking = 0.125

// An interval stands out if its error is more than all of these: a fraction of a cell, the samples
// that rounding can account for, and a multiple of the mean error in its word. The fraction allows
// for a generator that rounds to its own samples, which at 48 kHz are up to 5% of a cell.
const stray_fraction = 0.065
const stray_samples = 1.25
const stray_multiple = 10.0

// A slower generator slips by more. One of its samples at 16 kHz is up to 15% of a cell, and
// recording it adds a little.
const max_slip = 0.17

// No interval may then be off the other way by more than this share of the slip. The expected cell
// follows a slip by `tracking`, and so accounts for some.
const max_rebound = 1.0 / 3.0

type Bit = u64 where it <= 1

pub type Progress = unfinished | complete | broken

// How far a word's intervals were from their expected lengths, in fractions of a cell.
type Jitter {
  most_over: F64 = 0.0,
  most_under: F64 = 0.0,
  total: F64 = 0.0,
  count: F64 = 0.0,
  // Every half cell in the sync word was off by at least this much.
  unevenness: F64 = 0.5,
}

fn Jitter.add(edit self, error: F64) {
  @most_over = max(@most_over, error)
  @most_under = max(@most_under, -error)
  @total += error.abs()
  @count += 1.0
}

// Noise and filters move all of a word's edges, so a cell's limits have to be wide. A click or a
// dropout can change bits within those limits, and if it comes every frame, as mains buzz does, the
// wrong words vouch for each other. What gives it away is that the other edges are on time.
fn Jitter.has_stray(self, cell: F64) -> Bool {
  worst = max(@most_over, @most_under)
  worst > stray_fraction
    and worst * cell > stray_samples
    and worst * @count > stray_multiple * @total
    and not @only_slips()
}

// A generator that rounds to its own samples gains or loses one now and then, and the later edges
// all move with it. An edge that's moved alone makes one interval long and another short. So does a
// generator whose cell is an odd number of samples, but it does that in the sync word too.
fn Jitter.only_slips(self) -> Bool {
  slip = max(@most_over, @most_under)
  slip <= max_slip and min(@most_over, @most_under) <= max_rebound * slip + @unevenness
}

// A word that's partly read. It's always read from bit 79 down to bit 0, whichever way the audio
// plays, since the sync word at that end gives the speed.
pub type Word {
  cell: F64,
  bits_left: Int where 0 <= it <= word_bits,
  pub readonly bits: u64 = 0,
  first_half: F64? = none,
  jitter: Jitter = Jitter {},
}

// `sync_length` is the number of samples that the sync word takes.
pub fn Word.new(sync_length: F64) -> Word {
  Word { cell: sync_length / F64(sync_bits), bits_left: word_bits }
}

// Reads the next interval, which is a number of samples. Each edge in each lane comes here at least
// twice, so it's inline.
pub inline fn Word.add(edit self, interval: F64) -> Progress {
  if interval <= min_half * @cell { return :broken }

  is_half = interval < max_half * @cell

  // The sync word can't be misread, and a wrong bit 0 can't count in order. So the edges at both
  // ends are let off, since a cut or a generator's rounding often moves them.
  if 1 < @bits_left <= data_bits {
    expected = if is_half { 0.5 } else { 1.0 }
    @jitter.add(interval / @cell - expected)
  } else if @bits_left > data_bits and is_half {
    @jitter.unevenness = min(@jitter.unevenness, (interval / @cell - 0.5).abs())
  }

  if @first_half.take() is some(half) {
    return if is_half { @add_bit(1, half + interval) } else { :broken }
  }

  if not is_half { return @add_bit(0, interval) }
  @first_half = interval
  :unfinished
}

fn Word.add_bit(edit self, bit: Bit, length: F64) -> Progress {
  if @bits_left == 0 or not min_whole * @cell < length < max_whole * @cell { return :broken }
  @cell += (length - @cell) * tracking
  @bits_left -= 1

  if @bits_left < data_bits {
    @bits |= bit << @bits_left
  } else if bit != (sync_word >> (@bits_left - data_bits)) & 1 {
    return :broken
  }

  if @bits_left > 0 { return :unfinished }
  if @jitter.has_stray(@cell) { :broken } else { :complete }
}

// Returns the time in a complete word, or none if its digits aren't a time. The parity bit is
// ignored, since many generators don't set it, and a glitch usually flips two bits.
pub fn Word.time(self) -> Time? {
  Time {
    frames: try FrameNumber.of(try decimal(@bits, 0b11)),
    seconds: try Second.of(try decimal(@bits >> 16, 0b111)),
    minutes: try Minute.of(try decimal(@bits >> 32, 0b111)),
    hours: try Hour.of(try decimal(@bits >> 48, 0b11)),
    is_drop_frame: (@bits >> 10) & 1 == 1,
  }
}

// A field has its units in bits 0 to 3, and its tens from bit 8.
fn decimal(field: u64, tens_mask: u8) -> Int? {
  units = Int(field & 0b1111)
  tens = Int((field >> 8) & tens_mask)
  if units <= 9 { tens * 10 + units } else { none }
}

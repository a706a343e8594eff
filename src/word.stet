// Reads one 80-bit timecode word from the spacing of its edges.
//
// Each bit has a cell of its own, with an edge at both ends, and a 1 has another in the middle. So
// an interval between edges is either a whole cell or half of one.

import ./counting { FrameNumber, Hour, Minute, Second, Time }
import ./jitter { Jitter }

pub const word_bits = 80
pub const word_half_cells = 2 * word_bits
pub const data_bits = 64

// Where a word has its time. Each field is two decimal digits, and its tens come 8 bits after its
// units.
table Field | first_bit: u8 | tens_mask: u8 {
  frames    | 0             | 0b11
  seconds   | 16            | 0b111
  minutes   | 32            | 0b111
  hours     | 48            | 0b11
}

const units_mask = 0b1111
const tens_offset = 8
const drop_frame_bit = 10

// The bits that `Word.time` reads.
pub const time_bits: u64 = mask_of_time()

fn mask_of_time() -> u64 {
  var mask: u64 = 1 << drop_frame_bit
  for field in Field.all {
    mask |= (units_mask | (u64(field.tens_mask) << tens_offset)) << field.first_bit
  }

  mask
}

// Bits 64 to 79 of every word, with bit 64 lowest. They take 29 intervals.
const sync_word = 0b1011_1111_1111_1100
pub const sync_bits = word_bits - data_bits
pub const sync_intervals = 29

// These are fractions of a cell.
const min_half = 0.2
const max_half = 0.75
const min_whole = 0.65
const max_whole = 1.35

// How far each bit pulls the expected cell toward its own length, so as to follow a drifting speed.
const tracking = 0.125

type Bit = u64 where it <= 1

pub type Progress = unfinished | complete | broken

// A word that's partly read. It's always read from bit 79 down to bit 0, whichever way the audio
// plays, since the sync word at that end gives the speed.
pub type Word {
  cell: F64,
  bits_left: Int where 0 <= it <= word_bits,
  pub readonly bits: u64 = 0,
  first_half: F64? = none,
  jitter: Jitter = Jitter(),
}

// `sync_length` is the number of samples that the sync word takes.
pub fn Word.new(sync_length: F64) -> Word {
  Word { cell: sync_length / F64(sync_bits), bits_left: word_bits }
}

// Reads the next interval, which is a number of samples. Each edge in each lane comes here at least
// twice, so it's inline.
pub inline fn Word.add(edit self, interval: F64) -> Progress {
  if interval <= min_half * @cell { return :broken }

  is_half = interval < max_half * @cell
  @note_error(interval, is_half)

  if @first_half.take() is some(half) {
    return if is_half { @add_bit(1, half + interval) } else { :broken }
  }

  if not is_half { return @add_bit(0, interval) }
  @first_half = interval
  :unfinished
}

// The sync word can't be misread, and a wrong bit 0 can't count in order. So no error at either end
// counts against the word, since a cut or a generator's rounding often moves the edges there.
inline fn Word.note_error(edit self, interval: F64, is_half: Bool) {
  if 1 < @bits_left <= data_bits {
    expected = if is_half { 0.5 } else { 1.0 }
    @jitter.add_data(interval / @cell - expected)
  } else if @bits_left > data_bits and is_half {
    @jitter.add_sync_half(interval / @cell - 0.5)
  }
}

fn Word.add_bit(edit self, bit: Bit, length: F64) -> Progress {
  if @bits_left == 0 or not min_whole * @cell < length < max_whole * @cell { return :broken }
  @cell += (length - @cell) * tracking
  @bits_left -= 1

  if @bits_left < data_bits {
    @bits |= bit << @bits_left
  } else if bit != (sync_word >> (@bits_left - data_bits)) & 1 {
    return :broken
  }

  if @bits_left > 0 { return :unfinished }
  if @jitter.cause(@cell) is :click { :broken } else { :complete }
}

// Returns the time in a complete word, or none if its digits aren't a time. The parity bit is
// ignored, since many generators don't set it, and a glitch usually flips two bits.
pub fn Word.time(self) -> Time? {
  Time {
    frames: try FrameNumber.of(try @decimal(:frames)),
    seconds: try Second.of(try @decimal(:seconds)),
    minutes: try Minute.of(try @decimal(:minutes)),
    hours: try Hour.of(try @decimal(:hours)),
    is_drop_frame: (@bits >> drop_frame_bit) & 1 == 1,
  }
}

fn Word.decimal(self, field: Field) -> Int? {
  digits = @bits >> field.first_bit
  units = Int(digits & units_mask)
  tens = Int((digits >> tens_offset) & field.tens_mask)
  if units <= 9 { tens * 10 + units } else { none }
}

// How timecode numbers its frames at each frame rate.

pub type Hour = Int where 0 <= it < 24
pub type Minute = Int where 0 <= it < 60
pub type Second = Int where 0 <= it < 60
pub type FrameNumber = Int where 0 <= it < 30

// The label that a frame carries.
pub data Time {
  hours: Hour,
  minutes: Minute,
  seconds: Second,
  frames: FrameNumber,
  is_drop_frame: Bool = false,
}

// A way of numbering frames. 23.976 and non-drop 29.97 are numbered like 24 and 30.
pub table Rate | numbers_per_second: Int | frames_per_day: Int | frames_per_second: F64 {
  fps24        | 24                      | 2_073_600           | 24.0
  fps25        | 25                      | 2_160_000           | 25.0
  fps30        | 30                      | 2_592_000           | 30.0
  fps2997_drop | 30                      | 2_589_408           | 30_000.0 / 1001.0
}

// Returns the speed of play when frames go by this fast. 1 is normal speed.
pub fn Rate.speed_at(self, frames_per_second: F64) -> F64 { frames_per_second / @frames_per_second }

// Drop-frame counting skips frames 0 and 1 at the start of each minute, except every tenth.
fn Time.is_skipped(self) -> Bool {
  @is_drop_frame and @minutes % 10 != 0 and @seconds == 0 and @frames < 2
}

pub fn Time.exists_at(self, rate: Rate) -> Bool {
  claim result == is_label(self, rate)

  @is_drop_frame == (rate is :fps2997_drop)
    and @frames < rate.numbers_per_second
    and not @is_skipped()
}

// Returns how many frames come between midnight and this one.
pub fn Time.position(self, rate: Rate) -> Int {
  minutes = @hours * 60 + @minutes
  skipped = if @is_drop_frame { 2 * (minutes - minutes / 10) } else { 0 }
  (minutes * 60 + @seconds) * rate.numbers_per_second + @frames - skipped
}

// Returns whether `later` is the very next frame after this one. The day wraps at midnight.
pub fn Time.is_just_before(self, later: Time, rate: Rate) -> Bool {
  claim result == ticks_to(self, later, rate)

  @exists_at(rate)
    and later.exists_at(rate)
    and (later.position(rate) - @position(rate)).floor_mod(rate.frames_per_day) == 1
}

// Returns the time that's this many frames later, or if that's negative, earlier.
pub fn Time.moved_by(self, count: i32, rate: Rate) -> Time {
  claim is_label(result, rate) and is_later_by(self, result, count, rate)

  time_at_position((@position(rate) + count).floor_mod(rate.frames_per_day), rate)
}

fn time_at_position(position: Int, rate: Rate) -> Time {
  require 0 <= position < rate.frames_per_day
  claim is_label(result, rate) and result.position(rate) == position

  is_drop_frame = rate is :fps2997_drop
  number = position + if is_drop_frame { numbers_skipped_by(position) } else { 0 }
  seconds = number / rate.numbers_per_second
  Time {
    hours: seconds / 3600,
    minutes: seconds / 60 % 60,
    seconds: seconds % 60,
    frames: number % rate.numbers_per_second,
    is_drop_frame,
  }
}

// Ten minutes of drop-frame counting are one minute of 1,800 frames, and then nine of 1,798.
fn numbers_skipped_by(position: Size) -> Int {
  (tens, rest) = (position / 17_982, position % 17_982)
  2 * (9 * tens + max(rest - 2, 0) / 1798)
}

pub fn Time.has_same_second(self, other: Time) -> Bool {
  @hours == other.hours and @minutes == other.minutes and @seconds == other.seconds
}

// The rest is the standard's own account of counting, digit by digit, for the claims. It shares
// nothing with the arithmetic above.

spec fn last_frame(rate: Rate) -> Int {
  match rate {
    :fps24 => 23
    :fps25 => 24
    :fps30 | :fps2997_drop => 29
  }
}

spec fn first_frame(minutes: Int, seconds: Int, rate: Rate) -> Int {
  keeps_all = minutes is 0 | 10 | 20 | 30 | 40 | 50
  if rate is :fps2997_drop and seconds == 0 and not keeps_all { 2 } else { 0 }
}

pub spec fn is_label(time: Time, rate: Rate) -> Bool {
  time.is_drop_frame == (rate is :fps2997_drop)
    and first_frame(time.minutes, time.seconds, rate) <= time.frames <= last_frame(rate)
}

// Whether a timecode clock that shows `a` shows `b` one frame later.
pub spec fn ticks_to(a: Time, b: Time, rate: Rate) -> Bool {
  ends_second = a.frames == last_frame(rate)
  ends_minute = ends_second and a.seconds == 59
  ends_hour = ends_minute and a.minutes == 59

  is_label(a, rate)
    and is_label(b, rate)
    and b.frames
      == (if ends_second { first_frame(b.minutes, b.seconds, rate) } else { a.frames + 1 })
    and b.seconds == (if ends_minute { 0 } else if ends_second { a.seconds + 1 } else { a.seconds })
    and b.minutes == (if ends_hour { 0 } else if ends_minute { a.minutes + 1 } else { a.minutes })
    and b.hours == (if ends_hour { (a.hours + 1) % 24 } else { a.hours })
}

// Whether a timecode clock that shows `a` shows `b` this many frames later, or if that's negative,
// earlier. It counts by `position`, which `counts_each_tick` holds to the standard.
pub spec fn is_later_by(a: Time, b: Time, count: Int, rate: Rate) -> Bool {
  (b.position(rate) - a.position(rate) - count).floor_mod(rate.frames_per_day) == 0
}

pub proof fn counts_each_tick(a: Time, b: Time, c: Time, count: Int, rate: Rate) {
  require is_label(a, rate), is_label(b, rate), is_label(c, rate)
  claim is_later_by(a, b, 0, rate) == (a == b)
  claim if ticks_to(b, c, rate) {
    is_later_by(a, b, count, rate) == is_later_by(a, c, count + 1, rate)
  }
}

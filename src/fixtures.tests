// Helpers that the tests share. They call none of the library's code.

import ./counting { FrameNumber, Hour, Minute, Second, Time }

pub fn at(hours: Hour, minutes: Minute, seconds: Second, frames: FrameNumber) -> Time {
  Time { hours, minutes, seconds, frames }
}

pub fn drop_at(hours: Hour, minutes: Minute, seconds: Second, frames: FrameNumber) -> Time {
  Time { hours, minutes, seconds, frames, is_drop_frame: true }
}

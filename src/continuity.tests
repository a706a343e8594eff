import ./counting { Time }
import ./fixtures { at, drop_at, times_from }
import ./framer { Direction }

// Returns whether two frames of these lengths could be one recording, with this gap between them.
// In reverse, the later time is played first.
fn fits(times: (Time, Time), lengths: (Size, Size), gap: Size, rate: Rate, way: Direction) -> Bool {
  (first, second) = if way is :forward { times } else { (times.1, times.0) }
  start = lengths.0 + gap
  before = Sighting { time: first, direction: way, start: 0, end: lengths.0 }
  after = Sighting { time: second, direction: way, start, end: start + lengths.1 }
  is_continuous(before, after, rate)
}

// Returns every number of frames, below 300, that may be missing in this gap. The gap runs over
// midnight, or over a minute at which drop-frame counting skips.
fn frames_that_fit(lengths: (Size, Size), gap: Size) -> List<Int> {
  (rate, way) = (each(Rate.all), each(Direction.all))
  times = times_from(at(23, each(58, 59), 59, 20), 301, rate)
  List
    .filled_by(300, i => i)
    .filter(missing => fits((times[0], times[missing + 1]), lengths, gap, rate, way))
}

test "steady play may drift by 2% in a gap, and no more" {
  expect frames_that_fit((1000, 1000), 200_000) == List.filled_by(9, i => 196 + i)
}

test "the speed in a gap may be anything between the speeds on either side" {
  // That's from 98% of 100 frames to 102% of 200.
  lengths = each((1000, 2000), (2000, 1000))
  expect frames_that_fit(lengths, 200_000) == List.filled_by(107, i => 98 + i)
}

test "a gap is measured to the nearest frame" {
  (gap, expected) = each((1, 0), (480, 0), (520, 1), (1450, 1), (1550, 2))
  expect frames_that_fit((1000, 1000), gap) == [expected]
}

test "an hour's gap holds an hour of timecode, give or take 72 seconds" {
  (later, expected) = each(
    (at(10, 58, 48, 0), false),
    (at(10, 58, 48, 1), true),
    (at(11, 1, 12, 1), true),
    (at(11, 1, 12, 2), false),
    (at(10, 0, 0, 1), false),
    (at(9, 0, 0, 1), false),
  )
  times = (at(10, 0, 0, 0), later)
  expect fits(times, (1920, 1920), 3600 * 48_000, :fps25, each(Direction.all)) == expected
}

test "a gap can last longer than a day" {
  (hours, expected) = each((11, true), (13, false))
  times = (at(10, 0, 0, 0), at(hours, 0, 0, 1))
  expect fits(times, (1920, 1920), 25 * 3600 * 48_000, :fps25, each(Direction.all)) == expected
}

test "a time that doesn't exist at a rate fits no gap at that rate" {
  way = each(Direction.all)
  expect fits((at(1, 0, 0, 27), at(1, 0, 1, 8)), (100, 100), 1000, :fps30, way)
  expect not fits((at(1, 0, 0, 27), at(1, 0, 1, 13)), (100, 100), 1000, :fps25, way)
  expect not fits((at(0, 0, 0, 5), drop_at(0, 0, 0, 16)), (100, 100), 1000, each(Rate.all), way)
}

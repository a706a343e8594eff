import ./counting { Rate, Time }
import ./fixtures { at, drop_at, laid_out, times_from }
import ./framer { Direction }
import ./place_index { Place }
import ./project_rate { ProjectRate, with_project_rate }
import ./recording_map { Instant }
import ./sighting { Sighting }
import ./tracker { Tracker }

// At 2,500 samples a second, a frame of 25 fps takes 100.
fn map_of(
  sightings: [Sighting],
  closing_gap: Size = 0,
  sample_rate: Int = 2500,
  project_rate: ProjectRate? = none,
) -> RecordingMap {
  var tracker = Tracker(sample_rate), mapper = Mapper(sample_rate)
  for sighting in sightings {
    mapper.add(with_project_rate(tracker.add(sighting), project_rate))
  }

  sample_count = (sightings.last()?.end else 0) + closing_gap
  mapper.add(with_project_rate(tracker.finish(sample_count), project_rate))
  mapper.finish(sample_count)
}

// Returns 40 frames on each side of a gap. The missing ones begin just before midnight.
fn with_gap(missing: Size, gap: Size, lengths: (Size, Size), way: Direction) -> List<Sighting> {
  times = times_from(at(23, 59, 58, 8), 80 + missing, :fps25)
  (early, late) = (times[..40], times[40 + missing..])
  (before, after) = if way is :forward { (early, late) } else { (late, early) }
  laid_out(before, 0, way, lengths.0) + laid_out(after, 40 * lengths.0 + gap, way, lengths.1)
}

// Returns the frames that each segment has read, and those that it's missing.
fn counts(map: RecordingMap) -> List<(Size, Size)> {
  map.segments().map(segment => (segment.frames_read, segment.frames_missing))
}

test "a segment tells of its frames, and not of the gaps at the ends" {
  times = times_from(at(10, 0, 0, 0), 50, :fps25)
  expected = Segment {
    first: at(10, 0, 1, 24),
    last: at(10, 0, 0, 0),
    start: 70,
    end: 5070,
    direction: :reverse,
    rate: :fps25,
    is_rate_given: false,
    frames_read: 50,
    frames_missing: 0,
    frames_per_second: 25.0,
    standard: :fps25,
  }

  expect map_of(laid_out(times, 70, :reverse), 30).segments() == [expected]
}

test "a recording with no frames has no segments" {
  expect map_of([], each(0, 5000)).segments().is_empty()
}

test "a gap is bridged if from 1 to 250 frames are missing" {
  way = each(Direction.all)
  missing = each(1, 2, 250)
  expect counts(map_of(with_gap(missing, missing * 100, (100, 100), way))) == [(80, missing)]
  expect counts(map_of(with_gap(251, 25_100, (100, 100), way))) == [(40, 0), (40, 0)]
  expect counts(map_of(with_gap(0, 1, (100, 100), way))) == [(40, 0), (40, 0)]
}

test "the missing frames have to fill the gap to within a quarter of a frame" {
  way = each(Direction.all)
  expect counts(map_of(with_gap(10, each(975, 1025), (100, 100), way))) == [(80, 10)]
  expect counts(map_of(with_gap(10, each(974, 1026), (100, 100), way))) == [(40, 0), (40, 0)]
}

test "they have to fill it at the lengths on both sides" {
  // Frames of 100 samples allow from 975 to 1025, and those of 104 from 1014 to 1066.
  (lengths, way) = (each((100, 104), (104, 100)), each(Direction.all))
  expect counts(map_of(with_gap(10, each(1014, 1025), lengths, way))) == [(80, 10)]
  expect counts(map_of(with_gap(10, each(1013, 1026), lengths, way))) == [(40, 0), (40, 0)]
}

test "on each side, they may fill it at the length of the nearest frame or the next one out" {
  // Ten frames fill this gap at 100 samples each, and not at 96. These lengths go outward.
  sides = [([96, 100, 96], true), ([100, 96, 96], true), ([96, 96, 100], false)]
  ((before, fits_before), (after, fits_after)) = (each(sides), each(sides))
  lengths = List.filled(37, 100) + before.reversed() + after + List.filled(37, 100)

  var sightings = with_gap(10, 1000, (100, 100), each(Direction.all)), start = 0
  for i, edit sighting in sightings {
    if i == 40 { start += 1000 }
    sighting = Sighting { ..sighting, start, end: start + lengths[i] }
    start = sighting.end
  }

  expect counts(map_of(sightings))
    == if fits_before and fits_after { [(80, 10)] } else { [(40, 0), (40, 0)] }
}

test "the mean is over the frames that were read" {
  segment = map_of(with_gap(10, 1025, (100, 100), :forward)).segments()[0]
  expect segment.frames_per_second == 25.0 and segment.standard == :fps25

  // The mean of these frames' own speeds would be 18.75.
  times = times_from(at(1, 0, 0, 0), 60, :fps25)
  uneven = map_of(laid_out(times[..30]) + laid_out(times[30..], 3000, length: 200)).segments()[0]
  expect uneven.frames_per_second == 50.0 / 3.0 and uneven.standard is none
}

test "missing frames don't count toward the 24 that a name takes" {
  times = times_from(drop_at(0, 0, 59, 0), 44, :fps2997_drop)
  (count, is_named) = each((23, false), (24, true))
  map = map_of(laid_out(times[..12]) + laid_out(times[32..][..count - 12], 3200), 0, 3000)
  expect counts(map) == [(count, 20)]
  expect (map.segments()[0].standard == :fps30_drop) == is_named
}

test "a gap isn't bridged unless both sides have a rate" {
  times = times_from(at(1, 0, 0, 2), 60, :fps25)
  count = each(5, 50)
  sightings = laid_out(times[..5]) + laid_out(times[10..][..count], 1000)
  expect counts(map_of(sightings)) == [(5, 0), (count, 0)]
}

test "a given rate bridges a gap, and a segment's is given only if all of its frames' are" {
  times = times_from(at(1, 0, 0, 2), 60, :fps25)
  (count, is_given) = each((5, true), (50, false))
  sightings = laid_out(times[..5]) + laid_out(times[10..][..count], 1000)
  map = map_of(sightings, project_rate: 25)
  expect counts(map) == [(5 + count, 5)]
  expect map.segments()[0].is_rate_given == is_given
}

test "a segment's rate isn't given if only the frames in its middle learned it" {
  // The last frames are 4% slower, so the learned rate doesn't carry over to them.
  times = times_from(at(1, 0, 0, 10), 30, :fps25)
  sightings =
    laid_out(times[..5]) + laid_out(times[6..20], 600) + laid_out(times[21..], 2100, length: 104)
  map = map_of(sightings, project_rate: 25)
  expect counts(map_of(sightings)) == [(5, 0), (14, 0), (9, 0)]
  expect counts(map) == [(28, 2)] and not map.segments()[0].is_rate_given
}

test "a segment whose rate is given can be named" {
  times = times_from(at(1, 0, 0, 5), 40, :fps25)
  map = map_of(laid_out(times[..15]) + laid_out(times[25..], 2500), project_rate: 25)
  expect map.segments() is [segment] and segment.is_rate_given and segment.standard == :fps25
}

test "a given rate bridges no jump or turn, and no gap that only another rate fits" {
  times = times_from(at(1, 0, 0, 5), 60, :fps30)
  next = each(
    laid_out(times[11..16], 1000),
    laid_out(times[3..8], 1000, :reverse),
    laid_out(times[30..35], 3000),
    laid_out(times[10..], 1000),
  )
  map = map_of(laid_out(times[..5]) + next, project_rate: 25)
  expect counts(map) == [(5, 0), (next.size, 0)]
  expect map.time_at(each(500, next[0].start - 1)) is none
}

test "nothing is counted or estimated from a number that rules the project's rate out" {
  map = map_of(laid_out(times_from(at(0, 0, 0, 26), 3, :fps30)), 100, project_rate: 25)
  expect map.time_at(100)
    == Instant { time: at(0, 0, 0, 27), fraction: 0.0, count: none, source: :read }
  expect places(map, at(0, 0, 0, 27)) == [Place { start: 100, end: 200, source: :read }]
  expect map.time_at(300) is none
}

test "a jump or a turn ends a segment" {
  times = times_from(at(1, 0, 0, 0), 90, :fps25)
  start = each(4000, 5000)
  next = each(laid_out(times[5..45], start), laid_out(times[..40], start, :reverse))
  expect counts(map_of(laid_out(times[..40]) + next)) == [(40, 0), (40, 0)]
}

test "a sample in a reported frame is read, and in reverse its fraction counts from the end" {
  times = times_from(at(0, 0, 1, 0), 40, :fps25)
  (way, sample) = each((Direction.forward, 325), (Direction.reverse, 3674))
  expected = Instant { time: at(0, 0, 1, 3), fraction: 0.25, count: 28, source: :read }
  expect map_of(laid_out(times, 0, way)).time_at(sample) == expected
}

test "missing frames share their gap, with each boundary rounded down" {
  way = each(Direction.all)
  map = map_of(with_gap(3, 311, (100, 100), way))
  estimates = List.filled_by(311, i => map.time_at(4000 + i)).filter_map(instant => instant)
  frames = estimates.chunks_by(instant => instant.time).list()
  expect frames.map(frame => frame.size) == [103, 104, 104]
  expect estimates.all(instant => instant.source is :estimated)

  counts: List<Int?> = [2_159_998, 2_159_999, 0]
  expect frames.map(frame => frame[0].count)
    == if way is :forward { counts } else { counts.reversed() }
}

test "each end is estimated for 25 frames, at the length of the frame that's nearest" {
  times = times_from(drop_at(0, 0, 59, 20), 90, :fps2997_drop)
  map = map_of(laid_out(times[25..45], 3000) + laid_out(times[45..65], 5000, length: 80), 3000)
  expect map.time_at(each(499, 8600)) is none
  expect map.time_at(500)?.time == times[0] and map.time_at(8599)?.time == times[89]
  expect map.time_at(each(500, 2999, 6600, 8599))?.source == :estimated
}

test "an estimate that's cut off keeps its fraction, and ends with the recording" {
  map = map_of(laid_out(times_from(at(0, 0, 0, 0), 40, :fps25), 30, :reverse), 51)
  expect map.time_at(0)
    == Instant { time: at(0, 0, 1, 15), fraction: 0.29, count: 40, source: :estimated }
  expect map.time_at(4080)
    == Instant { time: at(23, 59, 59, 24), fraction: 0.49, count: 2_159_999, source: :estimated }
  expect map.time_at(each(-1, 4081, Int.min_value(), Int.max_value())) is none
}

test "nothing is estimated in a gap that holds a jump or a turn" {
  times = times_from(at(1, 0, 0, 0), 95, :fps25)
  next = each(laid_out(times[55..], 5000), laid_out(times[11..51], 5000, :reverse))
  map = map_of(laid_out(times[..40]) + next)
  expect List.filled_by(1000, i => map.time_at(4000 + i)).all(instant => instant is none)
}

test "an end isn't estimated from a frame with no rate, even if others have one" {
  short = times_from(at(7, 0, 0, 5), 5, :fps25)
  times = short + times_from(at(1, 0, 0, 0), 40, :fps25) + short
  map = map_of(laid_out(times, 50), 50)
  expect map.time_at(each(49, 5050)) is none
  expect map.time_at(50) == Instant { time: short[0], fraction: 0.0, count: none, source: :read }
}

fn places(map: RecordingMap, time: Time) -> List<Place> {
  map.places_of(time.hours, time.minutes, time.seconds, time.frames, time.is_drop_frame)
}

test "a time has each of its places, in order, and trimmed to the recording" {
  times = times_from(at(1, 0, 0, 0), 41, :fps25)
  there = laid_out(times[1..], 30)
  back = laid_out(times[..40], 4030, :reverse)
  map = map_of(there + back + laid_out(times[1..], 8030, :reverse), 60)
  expect places(map, times[0]) == [
    Place { start: 0, end: 30, source: :estimated },
    Place { start: 7930, end: 8030, source: :read },
    Place { start: 12_030, end: 12_090, source: :estimated },
  ]
}

test "a frame that lies just outside the recording has no place" {
  map = map_of(laid_out(times_from(at(1, 0, 0, 2), 40, :fps25), 100), 100)
  expect places(map, each(at(1, 0, 0, 1), at(1, 0, 1, 17))).size == 1
  expect places(map, each(at(1, 0, 0, 0), at(1, 0, 1, 18))).is_empty()
}

test "a frame with no rate has a place" {
  map = map_of(laid_out(times_from(at(1, 0, 0, 5), 3, :fps25)))
  expect places(map, at(1, 0, 0, 6)) == [Place { start: 100, end: 200, source: :read }]
}

test "a time that can't exist, or has the other flag, has no places" {
  plain = map_of(laid_out(times_from(at(0, 0, 59, 0), 60, :fps25)))
  dropping = map_of(laid_out(times_from(drop_at(0, 0, 59, 0), 60, :fps2997_drop)))
  expect places(plain, each(at(0, 0, 59, 25), drop_at(0, 0, 59, 5))).is_empty()
  expect places(dropping, each(drop_at(0, 1, 0, 0), at(0, 0, 59, 5))).is_empty()
}

test "a field that's out of range doesn't carry into the next" {
  first = each(at(23, 59, 59, 0), at(0, 0, 59, 0), at(0, 59, 59, 0))
  map = map_of(laid_out(times_from(first, 90, :fps30)))
  (hours, minutes, seconds, frames) = each(
    (24, 0, 0, 0),
    (-1, 59, 59, 0),
    (0, 60, 0, 0),
    (0, 0, 60, 0),
    (0, 0, 0, 30),
    (0, 0, 1, -1),
    (Int.max_value(), Int.min_value(), Int.max_value(), Int.min_value()),
  )
  expect map.places_of(hours, minutes, seconds, frames, false).is_empty()
}

// slow/map_day.sh does this from audio. Here, a search of every frame would run out of time.
test "a 13-hour day of 4,680 takes answers 100,000 of each question" {
  set_time_limit(120s)
  var sightings = List<Sighting>()
  for second in 0..13 * 3600 by 10 {
    first = at(second / 3600, second / 60 % 60, second % 60, 1)
    sightings.append(laid_out(times_from(first, 249, :fps25), sightings.size * 1920, length: 1920))
  }

  map = map_of(sightings, 0, 48_000)
  expect map.segments().size == 4680
  for i in 0..100_000 {
    Sighting { time, start, end, .. } = sightings[i * 7919 % sightings.size]
    expect map.time_at(start)?.time == time
    expect places(map, time) == [Place { start, end, source: :read }]
  }
}

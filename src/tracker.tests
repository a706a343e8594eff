import ./counting { Time }
import ./fixtures { at, drop_at, frames_in, outline, times_from }
import ./framer { Direction }

// Returns back-to-back sightings of 100 samples each, so 2,500 samples a second is 25 frames.
fn laid_out(times: [Time], start: Size = 0, direction: Direction = :forward) -> List<Sighting> {
  List.filled_by(times.size, i => Sighting {
    time: times[if direction is :forward { i } else { times.size - 1 - i }],
    direction,
    start: start + i * 100,
    end: start + (i + 1) * 100,
  })
}

fn track(sightings: [Sighting]) -> List<Event> {
  var tracker = Tracker(2500), events = List<Event>()
  for sighting in sightings { events.append(tracker.add(sighting)) }
  events + tracker.finish(sightings.last()?.end else 0)
}

test "every frame of a clean run is reported with its rate" (first: Time, rate: Rate) {
  sightings = laid_out(times_from(first, 40, rate), 0, each(Direction.all))
  events = track(sightings)
  expect outline(events) == "40 frames"
  expect frames_in(events).map(frame => frame.sighting()) == sightings
  expect frames_in(events).all(frame => frame.rate == rate)
}

test "speed is measured against the rate that the numbers show" {
  (rate, speed) = each((Rate.fps25, 1.0), (Rate.fps24, 25.0 / 24.0), (Rate.fps30, 25.0 / 30.0))
  frame = frames_in(track(laid_out(times_from(at(1, 0, 0, 0), 40, rate))))[0]
  expect frame.speed == speed and frame.frames_per_second == 25.0
}

test "the numbers that drop-frame counting skips aren't a break" {
  times = times_from(drop_at(23, each(0, 8, 9, 59), 59, each(20..30)), 12, :fps2997_drop)
  expect outline(track(laid_out(times, 0, each(Direction.all)))) == "12 frames"
}

test "a skipped number is never reported, even if the audio has it" {
  times = List.filled_by(5, i => drop_at(0, 1, 0, i))
  expect outline(track(laid_out(times))) == "gap 0..200, 3 frames"
}

test "three frames are trusted without a rate, and two aren't trusted" {
  times = times_from(at(1, 0, 0, 5), 3, :fps25)
  expect outline(track(laid_out(times[..2]))) == "gap 0..200"
  frames = frames_in(track(laid_out(times)))
  expect frames.size == 3 and frames.all(frame => frame.rate is none and frame.speed is none)
}

test "frames only vouch for each other if they lie back to back" {
  times = times_from(at(1, 0, 0, 5), 4, :fps25)
  expect outline(track(laid_out(times[..2]) + laid_out(times[2..], 201))) == "gap 0..401"
}

test "a generator that's stuck on one time gives a gap" {
  expect outline(track(laid_out(List.filled(50, at(1, 0, 0, 5))))) == "gap 0..5000"
}

test "a misread number at the end of a second doesn't pass for another rate" {
  count = each(10, 40)
  times = [at(1, 0, 0, each(23, 29))] + times_from(at(1, 0, 1, 0), count, :fps25)
  expect outline(track(laid_out(times))) == "gap 0..100, {count} frames"

  expected = "{count} frames, gap {count * 100}..{count * 100 + 100}"
  expect outline(track(laid_out(times, 0, :reverse))) == expected
}

test "once the rate is known, each frame is reported as it arrives" {
  var tracker = Tracker(2500)
  sightings = laid_out(times_from(at(1, 0, 0, 22), 7, :fps25))
  expect sightings.map(sighting => tracker.add(sighting).size) == [0, 0, 0, 0, 5, 1, 1]
}

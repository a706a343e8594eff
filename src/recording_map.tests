import random
import ./counting { Rate }
import ./fixtures { at, times_from }
import ./framer { Direction }
import ./map_model { model_of, next_played, opposite }
import ./mapper { Mapper }
import ./project_rate { ProjectRate, with_project_rate }
import ./sighting { Sighting }
import ./timeline { Event }
import ./tracker { Tracker }

// Returns a few stretches of play, with dropouts, edits, turns and changes of speed between them.
// Each take begins just before midnight, or before a minute at which drop-frame counting skips.
fn random_play(edit rng: random.Rng) -> List<Sighting> {
  var sightings = List<Sighting>(), start = rng.below(400), length = 10
  var rate = Rate.fps25, way = Direction.forward, time = at(0, 0, 0, 0)
  for stretch in 0..1 + rng.below(6) {
    if stretch == 0 or rng.below(6) == 0 {
      rate = Rate.all[rng.below(4)]
      time = times_from(at(23, 58 + rng.below(2), 57 + rng.below(3), rng.below(30)), 1, rate)[0]
    }

    if rng.below(5) == 0 { way = opposite(way) }
    if rng.below(6) == 0 { length = 8 + rng.below(5) }
    count = rng.below(70)
    for i in 0..count {
      // The three frames nearest to a break may each be a sample short.
      end = start + length - Int((i < 3 or i >= count - 3) and rng.below(4) == 0)
      sightings.push(Sighting { time, direction: way, start, end })
      (time, start) = (next_played(time, rate, way), end)
    }

    missing = [0, 1, 2, rng.below(30), 249 + rng.below(3)][rng.below(5)]
    for _ in 0..missing { time = next_played(time, rate, way) }
    start += max(missing * length + [0, rng.below(9) - 4][rng.below(2)], 0)
  }

  sightings
}

test "the map agrees with a plain model" (seed: Int) {
  var rng = random.new(seed)
  sightings = random_play(edit rng)
  sample_count = (sightings.last()?.end else 0) + [0, rng.below(400)][rng.below(2)]
  sample_rate = [240, 250, 300][rng.below(3)]

  given: ProjectRate = [24, 25, 30][rng.below(3)]
  project_rate = if each(false, true) { some(given) } else { none }

  // Each block of audio completes some sightings, and the mapper gets the events that they settle.
  var tracker = Tracker(sample_rate), batches = List<List<Event>>()
  for block in sightings.chunks(1 + rng.below(50)) {
    batches.push(with_project_rate(block.flat_map(sighting => tracker.add(sighting)), project_rate))
  }

  batches.push(with_project_rate(tracker.finish(sample_count), project_rate))
  events = batches.flat_map(batch => batch)

  var mapper = Mapper(sample_rate)
  for batch in batches { mapper.add(batch) }
  map = mapper.finish(sample_count)

  model = model_of(events, sample_rate, sample_count)
  expect map.segments() == model.segments
  for sample in -20..sample_count + 20 {
    expect map.time_at(sample) == (model.instants.get(sample) else none)
  }

  // This also asks for the times that were played and then lost in a gap.
  places = model.places.group_by(((time, _)) => time)
  for time in places.keys() + sightings.map(sighting => sighting.time) {
    expected = places.get(time).map(found => found.map(((_, place)) => place)) else []
    expect map.places_of(time.hours, time.minutes, time.seconds, time.frames, time.is_drop_frame)
      == expected
  }
}

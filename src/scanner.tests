import ./fixtures { at, audio_of, with_noise }
import ./framer { Direction }

const times = [at(1, 2, 3, 4), at(1, 2, 3, 5), at(23, 59, 59, 29)]

fn scan(samples: [F32]) -> List<Sighting> {
  var scanner = Scanner(), sightings = List<Sighting>()
  for sample in samples {
    if scanner.add(sample) is some(sighting) { sightings.push(sighting) }
  }

  if scanner.finish() is some(sighting) { sightings.push(sighting) }
  sightings
}

test "each frame of a clean signal is sighted once, at its exact samples" {
  half_cell = each(2, 3, 10, 12)
  direction = each(Direction.all)
  audio = audio_of(times, half_cell)
  sightings = scan(if direction is :forward { audio } else { audio.reversed() })

  length = 160 * half_cell
  expect sightings == List.filled_by(3, i => Sighting {
    time: times[if direction is :forward { i } else { 2 - i }],
    direction,
    start: i * length,
    end: (i + 1) * length,
  })
}

test "slow play is read through noise that's as strong as the signal" {
  half_cell = each(50, 200)
  sightings = scan(with_noise(audio_of(times, half_cell), 1.0, each(1, 2)))
  expect sightings.map(sighting => sighting.time) == times
  expect sightings[1].start == sightings[0].end
  expect (sightings[1].start - 160 * half_cell).abs() < half_cell / 2
}

test "noise alone has no frames" (seed: Int) {
  expect scan(with_noise(List.filled(5000, F32(0)), 1.0, seed)).is_empty()
}

test "samples that aren't finite spoil only their own frame" {
  var audio = audio_of(times)
  audio[2000..2100].fill(each(F32.nan(), F32.infinity(), -F32.infinity()))
  expect scan(audio).map(sighting => sighting.time) == [times[0], times[2]]
}

test "a sample that isn't finite is heard as silence" {
  // The signal is faint, so that any other level would be a click that breaks the word.
  faint = audio_of(times, 4).map(sample => sample / 1000.0)
  var spoiled = copy faint, silenced = copy faint
  bad = each(F32.nan(), F32.infinity(), -F32.infinity())
  for index in 3..spoiled.size by 8 {
    spoiled[index] = bad
    silenced[index] = 0.0
  }

  expect scan(spoiled) == scan(silenced) and scan(spoiled).size == 3
}

test "reading resumes after the loudest possible click" {
  var audio = audio_of(List.filled(12, times[0]) + times)
  audio[100] = each(F32.max_value(), -F32.max_value())
  expect scan(audio).last_items(3).map(sighting => sighting.time) == times
}

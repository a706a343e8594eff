import ./src/fixtures { at, audio_of, drop_at, frames_in, outline, times_from, with_noise }

// At 48 kHz, each frame of `audio_of(times, 2)` takes 320 samples.
fn read(samples: [F32], block_sizes: [u8] = []) -> List<Event> {
  var reader = Reader(48_000), events = List<Event>(), fed = 0
  for size in block_sizes {
    block = samples[fed..].first_items(size)
    events.append(reader.feed(block))
    fed += block.size
  }

  events.append(reader.feed(samples[fed..]))
  events + reader.finish()
}

test "a recording gives each frame's time, place, direction and speed" {
  times = times_from(at(10, 0, 0, 22), 6, :fps25)
  audio = audio_of(times, 6)
  frames = frames_in(read(audio))
  expect frames.map(frame => frame.time) == times
  expect frames.map(frame => frame.start) == [0, 960, 1920, 2880, 3840, 4800]
  expect frames.all(frame => frame.direction is :forward and frame.speed == 2.0)

  reversed = frames_in(read(audio.reversed()))
  expect reversed.map(frame => frame.time) == times.reversed()
  expect reversed.all(frame => frame.direction is :reverse and frame.speed == 2.0)
}

test "no audio has no events, and silence is one gap" {
  expect read([]).is_empty()
  expect outline(read(List.filled(5000, F32(0)))) == "gap 0..5000"
}

test "a dropout is a gap of the frames that it touches" {
  var audio = audio_of(times_from(drop_at(0, 0, 59, 25), 10, :fps2997_drop), 2)
  audio[1400..1700].fill(0.0)
  expect outline(read(audio)) == "4 frames, gap 1280..1920, 4 frames"
}

test "the answer doesn't depend on the blocks" (block_sizes: List<u8>, seed: Int) {
  audio = with_noise(audio_of(times_from(at(1, 0, 0, 20), 10, :fps25), 2), 0.2, seed)
  expect read(audio, block_sizes) == read(audio)
}

test "any samples at all are accounted for" (samples: List<F32>) {
  expect outline(read(samples)) == if samples.is_empty() { "" } else { "gap 0..{samples.size}" }
}

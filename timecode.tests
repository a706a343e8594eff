import ./src/counting { Rate, Time }
import ./src/fixtures { at, audio_of, drop_at, frames_in, outline, times_from, with_noise }
import ./src/timeline { Frame }

// At 48 kHz, each frame of `audio_of(times, 2)` takes 320 samples.
fn read(samples: [F32], block_sizes: [u8] = [], project_rate: ProjectRate? = none) -> List<Event> {
  var reader = Reader(48_000, project_rate), events = List<Event>(), fed = 0
  for size in block_sizes {
    block = samples[fed..].first_items(size)
    events.append(reader.feed(block))
    fed += block.size
  }

  events.append(reader.feed(samples[fed..]))
  events + reader.finish()
}

test "a recording gives each frame's time, place, direction and speed" {
  times = times_from(at(10, 0, 0, 22), 6, :fps25)
  audio = audio_of(times, 6)
  frames = frames_in(read(audio))
  expect frames.map(frame => frame.time) == times
  expect frames.map(frame => frame.start) == [0, 960, 1920, 2880, 3840, 4800]
  expect frames.all(frame => frame.direction is :forward and frame.speed == 2.0)

  reversed = frames_in(read(audio.reversed()))
  expect reversed.map(frame => frame.time) == times.reversed()
  expect reversed.all(frame => frame.direction is :reverse and frame.speed == 2.0)
}

test "no audio has no events, and silence is one gap" {
  expect read([]).is_empty()
  expect outline(read(List.filled(5000, F32(0)))) == "gap 0..5000"
}

test "a dropout is a gap of the frames that it touches" {
  var audio = audio_of(times_from(drop_at(0, 0, 59, 25), 10, :fps2997_drop), 2)
  audio[1400..1700].fill(0.0)
  expect outline(read(audio)) == "4 frames, gap 1280..1920, 4 frames"
}

test "the answer doesn't depend on the blocks" (block_sizes: List<u8>, seed: Int) {
  audio = with_noise(audio_of(times_from(at(1, 0, 0, 20), 10, :fps25), 2), 0.2, seed)
  expect read(audio, block_sizes) == read(audio)
}

test "any samples at all are accounted for" (samples: List<F32>) {
  expect outline(read(samples)) == if samples.is_empty() { "" } else { "gap 0..{samples.size}" }
}

test "a short clip gets the project's rate, and the speed that goes with it" {
  (project_rate, rate, speed) =
    each((24, Rate.fps24, 6.25), (25, Rate.fps25, 6.0), (30, Rate.fps30, 5.0))
  var audio = audio_of(times_from(at(10, 0, 0, 3), 15, :fps25), 2)
  if each(false, true) { audio.reverse() }

  frames = frames_in(read(audio, [], project_rate))
  expect frames.size == 15
  expect frames.all(frame => frame.rate == rate and frame.is_rate_given and frame.speed == speed)
  expect frames_in(read(audio)).all(frame => frame.rate is none and not frame.is_rate_given)
}

test "a frame keeps the rate that it shows, whatever the project's is" {
  rate = each(Rate.all)
  audio = audio_of(times_from(at(10, 0, 0, 20), 15, rate), 2)
  frames = frames_in(read(audio, [], each(24, 25, 30)))
  expect frames.size == 15 and frames.all(frame => frame.rate == rate and not frame.is_rate_given)
}

test "a learned rate carries over a dropout as learned, and a given one stays given" {
  (first, is_given) = each((20, false), (0, true))
  var audio = audio_of(times_from(at(10, 0, 0, first), 20, :fps25), 2)
  audio[3360..4000].fill(0.0)
  events = read(audio, [], 25)
  expect outline(events) == "10 frames, gap 3200..4160, 7 frames"
  expect frames_in(events).all(frame => frame.rate == :fps25 and frame.is_rate_given == is_given)
}

test "a project rate that isn't the clip's doesn't make a dropout a jump" {
  // The dropout hides the end of a second. Only the longer clip goes on to show its rate.
  count = each(40, 70)
  var audio = audio_of(times_from(at(10, 0, 0, 0), count, :fps30), 2)
  audio[6560..11_040].fill(0.0)
  expect outline(read(audio, [], 25)) == "20 frames, gap 6400..11200, {count - 35} frames"
}

test "no frame of a stretch gets the project's rate if one has a number that high" {
  (count, project_rate, is_given) =
    each((9, 24, true), (12, 24, false), (12, 25, false), (15, 30, true))
  var audio = audio_of(times_from(at(10, 0, 0, 15), count, :fps30), 2)
  if each(false, true) { audio.reverse() }

  frames = frames_in(read(audio, [], project_rate))
  expect frames.size == count
  expect frames.all(
    frame => frame.is_rate_given == is_given and (frame.rate is not none) == is_given
  )
}

test "stretches that meet at a jump or a turn are judged alone" {
  low = audio_of(times_from(at(10, 0, 0, 15), 5, :fps30), 2)
  high = audio_of(times_from(at(10, 0, 0, 15), 15, :fps30), 2)
  polarity: F32 = each(1.0, -1.0)
  frames =
    frames_in(read(each(low, low.reversed()) + high.map(sample => sample * polarity), [], 25))
  expect frames.first_items(4).all(frame => frame.is_rate_given)
  expect frames.last_items(14).all(frame => frame.rate is none)
}

// Frames of one direction count in order unless there's a jump between them.
fn highest_in_stretch(events: [Event], index: Size, frame: Frame) -> Int {
  var highest = 0
  for step in [-1, 1] {
    var i: Int = index
    while events.get(i) is some(:frame(other))
        and other.rate is none
        and other.direction == frame.direction {
      highest = max(highest, other.time.frames)
      i += step
    }
  }

  highest
}

data Clip { first: Time, rate: Rate, count: Int, is_reversed: Bool, silence: u8 }
  where 1 <= count <= 30

type Clips = List<Clip> where it.size <= 4

test "a project rate changes nothing but the frames with no rate, however the blocks fall" (
  clips: Clips,
  block_sizes: List<u8>,
) {
  var audio = List<F32>()
  for clip in clips {
    samples = audio_of(times_from(clip.first, clip.count, clip.rate), 2)
    audio.append(if clip.is_reversed { samples.reversed() } else { samples })
    audio.grow_by(clip.silence, 0.0)
  }

  (project_rate, rate) = each((24, Rate.fps24), (25, Rate.fps25), (30, Rate.fps30))
  plain = read(audio)
  var expected = copy plain
  for index, event in plain {
    if event is :frame(frame) and frame.rate is none {
      expect not frame.time.is_drop_frame
      if highest_in_stretch(plain, index, frame) >= project_rate { continue }

      speed = frame.frames_per_second / F64(project_rate)
      expected[index] = :frame(Frame { ..frame, rate, speed, is_rate_given: true })
    }
  }

  expect read(audio, block_sizes, project_rate) == expected
}

import ./counting { FrameNumber, Time }
import ./fixtures { at, drop_at, frames_in, laid_out, outline, times_from }
import ./framer { Direction }
import ./timeline { Jump }

fn track(sightings: [Sighting]) -> List<Event> {
  var tracker = Tracker(2500), events = List<Event>()
  for sighting in sightings { events.append(tracker.add(sighting)) }
  events + tracker.finish(sightings.last()?.end else 0)
}

test "every frame of a clean run is reported with its rate" (first: Time, rate: Rate) {
  sightings = laid_out(times_from(first, 40, rate), 0, each(Direction.all))
  events = track(sightings)
  expect outline(events) == "40 frames"
  expect frames_in(events).map(frame => frame.sighting()) == sightings
  expect frames_in(events).all(frame => frame.rate == rate)
}

test "speed is measured against the rate that the numbers show" {
  (rate, speed) = each((Rate.fps25, 1.0), (Rate.fps24, 25.0 / 24.0), (Rate.fps30, 25.0 / 30.0))
  frame = frames_in(track(laid_out(times_from(at(1, 0, 0, 0), 40, rate))))[0]
  expect frame.speed == speed and frame.frames_per_second == 25.0
}

test "the numbers that drop-frame counting skips aren't a break" {
  times = times_from(drop_at(23, each(0, 8, 9, 59), 59, each(20..30)), 12, :fps2997_drop)
  expect outline(track(laid_out(times, 0, each(Direction.all)))) == "12 frames"
}

test "a skipped number is never reported, even if the audio has it" {
  times = List.filled_by(5, i => drop_at(0, 1, 0, i))
  expect outline(track(laid_out(times))) == "gap 0..200, 3 frames"
}

test "three frames are trusted without a rate, and two aren't trusted" {
  times = times_from(at(1, 0, 0, 5), 3, :fps25)
  expect outline(track(laid_out(times[..2]))) == "gap 0..200"
  frames = frames_in(track(laid_out(times)))
  expect frames.size == 3 and frames.all(frame => frame.rate is none and frame.speed is none)
}

test "frames only vouch for each other if they lie back to back" {
  times = times_from(at(1, 0, 0, 5), 4, :fps25)
  expect outline(track(laid_out(times[..2]) + laid_out(times[2..], 201))) == "gap 0..401"
}

test "a generator that's stuck on one time gives a gap" {
  expect outline(track(laid_out(List.filled(50, at(1, 0, 0, 5))))) == "gap 0..5000"
}

test "a misread number at the end of a second doesn't pass for another rate" {
  count = each(10, 40)
  times = [at(1, 0, 0, each(23, 29))] + times_from(at(1, 0, 1, 0), count, :fps25)
  expect outline(track(laid_out(times))) == "gap 0..100, {count} frames"

  expected = "{count} frames, gap {count * 100}..{count * 100 + 100}"
  expect outline(track(laid_out(times, 0, :reverse))) == expected
}

test "once two seconds have ended, each frame is reported as it arrives" {
  var tracker = Tracker(2500)
  sightings = laid_out(times_from(at(1, 0, 0, 22), 32, :fps25))
  expect sightings.map(sighting => tracker.add(sighting).size) == List.filled(29, 0) + [30, 1, 1]
}

test "one misread frame is a gap, and never a jump" (first: Time, rate: Rate, wrong: Time) {
  var times = times_from(first, 80, rate)
  index = each(35..45)
  if times[index] == wrong { return }

  times[index] = wrong
  gap = "gap {index * 100}..{index * 100 + 100}"
  expect outline(track(laid_out(times))) == "{index} frames, {gap}, {79 - index} frames"
}

test "a jump is reported once, when three frames confirm it" {
  before = times_from(at(1, 0, 0, 0), 30, :fps25)
  after = times_from(at(7, 0, 0, 10), 40, :fps25)
  expect outline(track(laid_out(before + after[..2]))) == "30 frames, gap 3000..3200"
  expect outline(track(laid_out(before + after[..3]))) == "30 frames, jump at 3000, 3 frames"

  events = track(laid_out(before + after))
  expect outline(events) == "30 frames, jump at 3000, 40 frames"
  expect events[30] == :jump(Jump { sample: 3000, from: at(1, 0, 1, 4), to: at(7, 0, 0, 10) })
}

test "a single frame that's left out or repeated is a jump" (first: Time, rate: Rate) {
  times = times_from(first, 82, rate)
  edited = times[..40] + times[each(39, 41)..][..40]
  events = track(laid_out(edited, 0, each(Direction.all)))
  expect outline(events) == "40 frames, jump at 4000, 40 frames"
}

test "skipping two numbers is a jump where drop-frame counting doesn't" {
  (rate, minute) = each((Rate.fps30, 0), (Rate.fps2997_drop, 9))
  times = times_from(at(0, minute, 58, 0), 60, rate) + times_from(at(0, minute + 1, 0, 2), 40, rate)
  expect outline(track(laid_out(times))) == "60 frames, jump at 6000, 40 frames"
}

test "a recording at another rate gets its own rate" {
  times = times_from(at(1, 0, 0, 0), 30, :fps25) + times_from(at(2, 0, 0, 0), 60, :fps24)
  events = track(laid_out(times))
  expect outline(events) == "30 frames, jump at 3000, 60 frames"
  expect frames_in(events)[30..].all(frame => frame.rate == :fps24)
}

test "a dropout is a jump only if the time on its far side doesn't fit" {
  // The gap covers midnight, or a minute at which drop-frame counting skips.
  times = times_from(at(23, each(58, 59), 58, 0), 100, each(Rate.all))
  off_by = each(-1, 0, 1)
  events = track(laid_out(times[..45]) + laid_out(times[65 + off_by..][..34], 6500))

  jump = if off_by == 0 { "" } else { "jump at 6500, " }
  expect outline(events) == "45 frames, gap 4500..6500, {jump}34 frames"
}

test "a jump either way is found across a gap of any length" {
  // The gap is this many seconds long, and the time moves on by as much, by twice that, or back.
  seconds = each(1, 100, 20_000)
  multiple = each(1, 2, 0, -1)
  second = 30_002 + multiple * seconds
  before = times_from(at(8, 20, 0, 0), 50, :fps25)
  after = times_from(at(second / 3600, second / 60 % 60, second % 60, 0), 50, :fps25)

  direction = each(Direction.all)
  (first, last) = if direction is :forward { (before, after) } else { (after, before) }
  end = 5000 + seconds * 2500
  events = track(laid_out(first, 0, direction) + laid_out(last, end, direction))

  jump = if multiple == 1 { "" } else { "jump at {end}, " }
  expect outline(events) == "50 frames, gap 5000..{end}, {jump}50 frames"
}

test "the rate carries over a dropout" {
  times = times_from(at(1, 0, 0, 0), 40, :fps25)
  frames = frames_in(track(laid_out(times[..30]) + laid_out(times[35..38], 3500)))
  expect frames.size == 33 and frames.all(frame => frame.rate == :fps25)
}

test "the rate carries over a dropout only if the pace is within 2%" {
  (length, is_carried) = each((99, true), (102, true), (97, false), (103, false))
  times = times_from(at(1, 0, 0, 0), 40, :fps25)
  events = track(laid_out(times[..30]) + laid_out(times[35..38], 3500, length: length))
  expect outline(events) == "30 frames, gap 3000..3500, 3 frames"
  expect frames_in(events)[30..].all(frame => (frame.rate == :fps25) == is_carried)
}

test "turning around is a jump only if play couldn't have got there" {
  times = times_from(at(1, 0, 0, 0), 60, :fps25)
  forward = laid_out(times[..40])
  expect outline(track(forward + laid_out(times[..40], 4000, :reverse))) == "80 frames"

  turned = track(forward + laid_out(times[..42], 4400, :reverse))
  expect outline(turned) == "40 frames, gap 4000..4400, 42 frames"

  rewound = track(forward + laid_out(times[..36], 4400, :reverse))
  expect outline(rewound) == "40 frames, gap 4000..4400, 36 frames"

  too_far_back = track(forward + laid_out(times[..35], 4400, :reverse))
  expect outline(too_far_back) == "40 frames, gap 4000..4400, jump at 4400, 35 frames"

  jumped = track(forward + laid_out(times[..50], 4400, :reverse))
  expect outline(jumped) == "40 frames, gap 4000..4400, jump at 4400, 50 frames"
}

test "a jump that looks like the end of a shorter second is still a jump" {
  // Frames are left out from 24 on, in the first or the second second, before the rate is known.
  (rate, per_second) = each((Rate.fps25, 25), (Rate.fps30, 30))
  second = each(0, 1)
  kept = second * per_second + 24
  times = times_from(at(1, 0, 0, 0), kept, rate) + times_from(at(1, 0, second + 1, 0), 70, rate)

  events = track(laid_out(times))
  expect outline(events) == "{kept} frames, jump at {kept * 100}, 70 frames"
  expect frames_in(events).all(frame => frame.rate == rate)
}

test "one misread frame is never reported or a jump, wherever it is in a stretch" {
  set_time_limit(120s)

  // Each stretch ends near the end of a second, at a minute where drop-frame counting skips. The
  // frame is misread as every number in the seconds on both sides of that.
  rate = each(Rate.all)
  direction = each(Direction.all)
  truth = times_from(at(1, 0, 59, 17), 24, rate)
  for first in 0..14 {
    for count in 3..=7 {
      for index in 0..count {
        for number in 0..60 {
          times = truth[first..first + count]
          wrong = if number < 30 { at(1, 0, 59, number) } else { at(1, 1, 0, number - 30) }
          var misread = copy times
          misread[index] = Time { ..wrong, is_drop_frame: rate is :fps2997_drop }

          true_sightings = laid_out(times, 0, direction)
          for event in track(laid_out(misread, 0, direction)) {
            expect event is not :jump(_)
            if event is :frame(frame) {
              expect frame.sighting() == true_sightings[frame.start / 100]
              expect (frame.rate else rate) == rate
            }
          }
        }
      }
    }
  }
}

test "a 0 that's misread as one more frame of the second before is a gap" {
  (rate, extra) = each((Rate.fps24, 24), (Rate.fps25, 25))
  var times = times_from(at(1, 0, 0, extra - 5), 40, rate)
  times[5] = at(1, 0, 0, extra)
  expect outline(track(laid_out(times))) == "5 frames, gap 500..600, 34 frames"
  expect outline(track(laid_out(times, 0, :reverse))) == "34 frames, gap 3400..3500, 5 frames"
}

test "three frames within a second are trusted, unless the latest is 24 or 25" {
  latest = each(2..30)
  sightings = laid_out(times_from(at(1, 0, 0, latest - 2), 3, :fps30), 0, each(Direction.all))
  expect outline(track(sightings)) == if latest is 24 | 25 { "gap 0..300" } else { "3 frames" }
}

// What ends a stretch of well-read frames. An edit starts another take, in a later hour.
type Mishap = dropout(u8) | misread(Time) | edit_to(Time, Rate)
data Stretch { count: Int, mishap: Mishap } where 1 <= count <= 70
type Stretches = List<Stretch> where it.size <= 8

// One frame's worth of tape, and what was read there.
data Slot { time: Time, rate: Rate, take_number: Int, read_as: Time? }

fn Slot.is_well_read(self) -> Bool { @read_as == @time }

fn tape_of(first: Time, first_rate: Rate, stretches: [Stretch]) -> List<Slot> {
  var tape = List<Slot>(), next = first, rate = first_rate, take_number = 0
  for stretch in stretches {
    lost = match stretch.mishap {
      :dropout(count) => Int(count)
      :misread(_) => 1
      :edit_to(_, _) => 0
    }

    times = times_from(next, stretch.count + lost + 1, rate)
    misread = if stretch.mishap is :misread(wrong) { wrong } else { none }
    for index, time in times[..times.size - 1] {
      read_as = if index < stretch.count { time } else { misread }
      tape.push(Slot { time, rate, take_number, read_as })
    }

    next = times[times.size - 1]
    if stretch.mishap is :edit_to(time, new_rate) {
      take_number += 1
      (next, rate) = (Time { ..time, hours: (first.hours + 2 * take_number) % 24 }, new_rate)
    }
  }

  tape
}

test "any mix of dropouts, misread frames and edits gives the true frames and jumps" (
  first: Time,
  rate: Rate,
  stretches: Stretches,
  direction: Direction,
) {
  var tape = tape_of(first, rate, stretches), sightings = List<Sighting>()
  if direction is :reverse { tape.reverse() }
  for index, slot in tape {
    if slot.read_as is some(time) { sightings.extend(laid_out([time], index * 100, direction)) }
  }

  events = track(sightings)
  frames = frames_in(events)
  var jumps = List<Event>()
  for index, frame in frames {
    slot = tape[frame.start / 100]
    expect frame.time == slot.time and (frame.rate else slot.rate) == slot.rate

    last = frames.get(index - 1) else continue
    if tape[last.start / 100].take_number != slot.take_number {
      jumps.push(:jump(Jump { sample: frame.start, from: last.time, to: frame.time }))
    }
  }

  expect events.filter(event => event is :jump(_)) == jumps

  // Damage is no excuse to lose a frame that has two good ones on each side.
  for index in 2..tape.size - 2 {
    around = tape[index - 2..index + 3]
    if around.all(slot => slot.is_well_read() and slot.take_number == around[0].take_number) {
      expect frames.any(frame => frame.start == index * 100)
    }
  }
}

test "drop-frame speed is measured against 29.97, and other pulled-down rates read as 0.999" {
  // At 60 kHz, these lengths give 29.97 and 23.98 frames a second.
  (rate, length) = each((Rate.fps2997_drop, 2002), (Rate.fps30, 2002), (Rate.fps24, 2502))
  var tracker = Tracker(60_000), events = List<Event>()
  for sighting in laid_out(times_from(at(1, 0, 0, 0), 70, rate), length: length) {
    events.append(tracker.add(sighting))
  }

  speeds = frames_in(events).map(frame => frame.speed?.to_fixed(3))
  expect speeds.size == 70
  expect speeds.all(speed => speed == if rate is :fps2997_drop { "1.000" } else { "0.999" })
}

test "a change of rate is one jump, even where the time runs on" {
  (old_rate, new_rate) = (each(Rate.all), each(Rate.all))
  before = times_from(at(1, 0, 0, 0), 100, old_rate).filter(time => time.seconds < 3)
  events = track(laid_out(before + times_from(at(1, 0, 3, 0), 100, new_rate)))
  expect events.count(event => event is :jump(_)) == Int(old_rate != new_rate)

  frames = frames_in(events)
  expect frames[0].rate == old_rate and frames[frames.size - 1].rate == new_rate
}

// Returns a take that's played at normal speed and sampled at 60 kHz.
fn take_at(rate: Rate, first: Time, count: Size, start: Size) -> List<Sighting> {
  length = match rate {
    :fps24 => 2500
    :fps25 => 2400
    :fps30 => 2000
    :fps2997_drop => 2002
  }

  laid_out(times_from(first, count, rate), start, length: length)
}

test "a take at another rate doesn't get the last one's, though its time fits the gap" {
  // The camera is stopped for a minute and set to another rate, while its clock runs on.
  before = take_at(:fps25, at(1, 0, 0, 0), 100, 0)
  after = take_at(each(:fps24, :fps30), at(1, 1, 4, 0), 100, 64 * 60_000)
  expect outline(track(before + after))
    == "100 frames, gap 240000..3840000, jump at 3840000, 100 frames"
}

test "a cut to another rate is one jump, though the next second's time fits the old rate" {
  before = take_at(:fps25, at(1, 0, 0, 0), 86, 0)
  after = take_at(:fps30, at(1, 0, 3, 16), 100, 206_400)
  expect outline(track(before + after)) == "86 frames, jump at 206400, 100 frames"
}

// Returns what's read when the same audio is played backward.
fn played_backward(sightings: [Sighting], sample_count: Size) -> List<Sighting> {
  sightings.reversed().map(sighting => Sighting {
    time: sighting.time,
    direction: :reverse,
    start: sample_count - sighting.end,
    end: sample_count - sighting.start,
  })
}

type TakeLength = Int where 1 <= it <= 90

test "two takes at any rates keep their own, and no jump lies within a take" (
  rates: (Rate, Rate),
  counts: (TakeLength, TakeLength),
  stop_tenths: u16,
  clock_error: i8,
  first_number: FrameNumber,
  direction: Direction,
) {
  // The clock runs on during the stop, give or take a share of it, so the time often fits the gap.
  before = take_at(rates.0, at(1, 0, 0, 0), counts.0, 0)
  start = before[before.size - 1].end + (Int(stop_tenths) + 1) * 6000
  second = 3600 + start / 60_000 * (1000 + Int(clock_error)) / 1000
  first = at(second / 3600, second / 60 % 60, second % 60, first_number)
  after = take_at(rates.1, first, counts.1, start)

  end = after[after.size - 1].end
  is_forward = direction is :forward
  events = track(if is_forward { before + after } else { played_backward(before + after, end) })

  frames = frames_in(events)
  is_before = frames.map(frame => (if is_forward { frame.start } else { end - frame.end }) < start)
  for index, frame in frames {
    rate = if is_before[index] { rates.0 } else { rates.1 }
    expect (frame.rate else rate) == rate
    expect frame.rate is not none or (if is_before[index] { counts.0 } else { counts.1 }) < 34

    has_jump = events.any(event => event is :jump(jump) and jump.sample == frame.start)
    if index == 0 or is_before[index - 1] == is_before[index] {
      expect not has_jump
    } else if rates.0 != rates.1 and frame.rate is not none and frames[index - 1].rate is not none {
      expect has_jump
    }
  }
}

test "between stretches that show no rate, a gap may fit any rate" {
  // From frame 7 to frame 5 of the next second, 21, 22 or 27 frames are missing. With 2% of drift,
  // a gap of 26 or 28 can hold 27.
  missing = each(20..30)
  before = laid_out(times_from(at(1, 0, 0, 5), 3, :fps25))
  after = laid_out(times_from(at(1, 0, 1, 5), 3, :fps25), 300 + missing * 100)
  expect track(before + after).any(event => event is :jump(_)) == (missing is not 21 | 22 | 26..=28)
}

test "no more than two seconds and two frames are ever held back" (rates: List<Rate>) {
  // Each second may end at a different rate's last frame.
  var times = List<Time>()
  for second, rate in rates.first_items(8) {
    times.append(times_from(at(1, 0, second, 0), 30, rate).filter(time => time.seconds == second))
  }

  var tracker = Tracker(2500)
  for sighting in laid_out(times[min(each(0, 23, 29), times.size)..], 0, each(Direction.all)) {
    _ = tracker.add(sighting)
    expect tracker.pending.size <= 62
  }
}

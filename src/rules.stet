// What a caller can rely on in a recording's events, for the claims. None of this is ever built.

import ./counting { Rate, ticks_to }
import ./sighting { Sighting }
import ./timeline { Event, Frame }

pub spec fn keeps_the_rules(events: [Event], sample_count: Int) -> Bool {
  covers(events, 0, sample_count)
    and vouches_for_frames(events)
    and confirms_jumps(events)
    and marks_just_the_jumps(events)
    and keeps_gaps_whole(events)
    and names_both_sides(events)
}

// A jump lies between two samples, and covers none.
spec fn start_of(event: Event) -> Int {
  match event {
    :frame(frame) => frame.start
    :gap(gap) => gap.start
    :jump(jump) => jump.sample
  }
}

spec fn end_of(event: Event) -> Int {
  match event {
    :frame(frame) => frame.end
    :gap(gap) => gap.end
    :jump(jump) => jump.sample
  }
}

// Each sample in `start..end` is in exactly one frame or gap, in order.
pub spec fn covers(events: [Event], start: Int, end: Int) -> Bool {
  if events.is_empty() { return start == end }

  start_of(events[0]) == start
    and end_of(events[events.size - 1]) == end
    and (every i in 1..events.size { start_of(events[i]) == end_of(events[i - 1]) })
    and (every event in events { event is :jump(_) or start_of(event) < end_of(event) })
}

// `b` is read right after `a`, in the same direction, and a clock at this rate counts from one to
// the other.
pub spec fn follows(a: Sighting, b: Sighting, rate: Rate) -> Bool {
  counts_on = if a.direction is :forward {
    ticks_to(a.time, b.time, rate)
  } else {
    ticks_to(b.time, a.time, rate)
  }

  a.end == b.start and a.direction == b.direction and counts_on
}

// The same, where the rate may be unknown, and then any will do.
pub spec fn may_follow(a: Sighting, b: Sighting, rate: Rate?) -> Bool {
  if rate is some(known) { return follows(a, b, known) }
  follows(a, b, :fps24)
    or follows(a, b, :fps25)
    or follows(a, b, :fps30)
    or follows(a, b, :fps2997_drop)
}

pub spec fn counts_in_order(run: [Sighting], rate: Rate?) -> Bool {
  every i in 1..run.size { may_follow(run[i - 1], run[i], rate) }
}

// The events at `i` and `i + 1` are frames that count in order, at the rate that both report.
pub spec fn is_pair(events: [Event], i: Int) -> Bool {
  0 <= i < events.size - 1
    and events[i] is :frame(a)
    and events[i + 1] is :frame(b)
    and a.rate == b.rate
    and may_follow(a.sighting(), b.sighting(), a.rate)
}

pub spec fn is_triple(events: [Event], i: Int) -> Bool {
  is_pair(events, i) and is_pair(events, i + 1)
}

// Each frame is one of three that lie back to back and count in order.
pub spec fn vouches_for_frames(events: [Event]) -> Bool {
  every i, event in events {
    if event is :frame(_) {
      is_triple(events, i - 2) or is_triple(events, i - 1) or is_triple(events, i)
    }
  }
}

// Each jump is followed at once by three frames that count in order.
pub spec fn confirms_jumps(events: [Event]) -> Bool {
  every i, event in events {
    if event is :jump(_) { is_triple(events, i + 1) }
  }
}

// One gap never follows another.
pub spec fn keeps_gaps_whole(events: [Event]) -> Bool {
  every i in 1..events.size { not (events[i - 1] is :gap(_) and events[i] is :gap(_)) }
}

// The frame just before the event at `i`, or just before a gap that's there.
pub spec fn frame_before(events: [Event], i: Int) -> Frame? {
  at = if events.get(i - 1) is some(:gap(_)) { i - 2 } else { i - 1 }
  if events.get(at) is some(:frame(frame)) { frame } else { none }
}

// Each jump has a frame on both sides of it, and its `from` and `to` are their times.
pub spec fn names_both_sides(events: [Event]) -> Bool {
  every i, event in events {
    if event is :jump(jump) {
      frame_before(events, i) is some(from)
        and events.get(i + 1) is some(:frame(to))
        and jump.from == from.time
        and jump.to == to.time
    }
  }
}

// Wherever two frames meet in the same direction, a jump lies between them if they don't count in
// order, and none does if they do.
pub spec fn marks_just_the_jumps(events: [Event]) -> Bool {
  (every i in 1..events.size { may_meet(events[i - 1], events[i]) })
    and (every i in 2..events.size {
      if events[i - 1] is :jump(_) { may_be_split(events[i - 2], events[i]) }
    })
}

pub spec fn may_meet(first: Event, second: Event) -> Bool {
  if first is :frame(a) and second is :frame(b) and a.direction == b.direction {
    may_follow(a.sighting(), b.sighting(), a.rate)
      and may_follow(a.sighting(), b.sighting(), b.rate)
  } else {
    true
  }
}

// A change of rate is a jump, but no step of drop-frame counting ever is.
pub spec fn may_be_split(first: Event, second: Event) -> Bool {
  if first is :frame(a) and second is :frame(b) {
    not follows(a.sighting(), b.sighting(), :fps2997_drop)
      and not (a.rate == b.rate and may_follow(a.sighting(), b.sighting(), a.rate))
  } else {
    true
  }
}

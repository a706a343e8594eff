// What a caller can rely on in a recording's events, for the claims. None of this is ever built.

import ./counting { Rate, is_label, is_later_by, ticks_to }
import ./project_rate { ProjectRate }
import ./sighting { Sighting }
import ./timeline { Event, Frame }

pub spec fn keeps_the_rules(events: [Event], sample_count: Int) -> Bool {
  covers(events, 0, sample_count)
    and vouches_for_frames(events)
    and confirms_jumps(events)
    and marks_just_the_jumps(events)
    and keeps_gaps_whole(events)
    and names_both_sides(events)
    and judges_every_break(events)
}

// No frame has a rate, learned or given, at which its number can't exist.
pub spec fn has_possible_rates(events: [Event]) -> Bool {
  every event in events {
    if event is :frame(frame) and frame.rate is some(rate) { is_label(frame.time, rate) }
  }
}

// A jump lies between two samples, and covers none.
pub spec fn start_of(event: Event) -> Int {
  match event {
    :frame(frame) => frame.start
    :gap(gap) => gap.start
    :jump(jump) => jump.sample
  }
}

pub spec fn end_of(event: Event) -> Int {
  match event {
    :frame(frame) => frame.end
    :gap(gap) => gap.end
    :jump(jump) => jump.sample
  }
}

// Each sample in `start..end` is in exactly one frame or gap, in order.
pub spec fn covers(events: [Event], start: Int, end: Int) -> Bool {
  if events.is_empty() { return start == end }

  start_of(events[0]) == start
    and end_of(events[events.size - 1]) == end
    and (every i in 1..events.size { start_of(events[i]) == end_of(events[i - 1]) })
    and (every event in events { event is :jump(_) or start_of(event) < end_of(event) })
}

// `b` is read right after `a`, in the same direction, and a clock at this rate counts from one to
// the other.
pub spec fn follows(a: Sighting, b: Sighting, rate: Rate) -> Bool {
  counts_on = if a.direction is :forward {
    ticks_to(a.time, b.time, rate)
  } else {
    ticks_to(b.time, a.time, rate)
  }

  a.end == b.start and a.direction == b.direction and counts_on
}

// The same, where the rate may be unknown, and then any will do.
pub spec fn may_follow(a: Sighting, b: Sighting, rate: Rate?) -> Bool {
  if rate is some(known) { return follows(a, b, known) }
  follows(a, b, :fps24)
    or follows(a, b, :fps25)
    or follows(a, b, :fps30)
    or follows(a, b, :fps2997_drop)
}

pub spec fn counts_in_order(run: [Sighting], rate: Rate?) -> Bool {
  every i in 1..run.size { may_follow(run[i - 1], run[i], rate) }
}

// A rate that the project gave may be wrong, so it has no say in these rules.
pub spec fn learned_rate(frame: Frame) -> Rate? {
  if frame.is_rate_given { none } else { frame.rate }
}

// No frame is marked as having the project's rate. Each has a learned one, or none.
pub spec fn marks_none_as_given(events: [Event]) -> Bool {
  every event in events {
    if event is :frame(frame) { not frame.is_rate_given }
  }
}

// The events at `i` and `i + 1` are frames that count in order, at the rate that both learned.
pub spec fn is_pair(events: [Event], i: Int) -> Bool {
  0 <= i < events.size - 1
    and events[i] is :frame(a)
    and events[i + 1] is :frame(b)
    and learned_rate(a) == learned_rate(b)
    and may_follow(a.sighting(), b.sighting(), learned_rate(a))
}

pub spec fn is_triple(events: [Event], i: Int) -> Bool {
  is_pair(events, i) and is_pair(events, i + 1)
}

// Each frame is one of three that lie back to back and count in order.
pub spec fn vouches_for_frames(events: [Event]) -> Bool {
  every i, event in events {
    if event is :frame(_) {
      is_triple(events, i - 2) or is_triple(events, i - 1) or is_triple(events, i)
    }
  }
}

// Each jump is followed at once by three frames that count in order.
pub spec fn confirms_jumps(events: [Event]) -> Bool {
  every i, event in events {
    if event is :jump(_) { is_triple(events, i + 1) }
  }
}

// One gap never follows another.
pub spec fn keeps_gaps_whole(events: [Event]) -> Bool {
  every i in 1..events.size { not (events[i - 1] is :gap(_) and events[i] is :gap(_)) }
}

// The frame just before the event at `i`, or just before a gap that's there.
pub spec fn frame_before(events: [Event], i: Int) -> Frame? {
  at = if events.get(i - 1) is some(:gap(_)) { i - 2 } else { i - 1 }
  if events.get(at) is some(:frame(frame)) { frame } else { none }
}

// Each jump has a frame on both sides of it, and its `from` and `to` are their times.
pub spec fn names_both_sides(events: [Event]) -> Bool {
  every i, event in events {
    if event is :jump(jump) {
      frame_before(events, i) is some(from)
        and events.get(i + 1) is some(:frame(to))
        and jump.from == from.time
        and jump.to == to.time
    }
  }
}

// Between one frame and the next, whether or not there's a gap or a turn, there's a jump exactly if
// they couldn't be one recording.
pub spec fn judges_every_break(events: [Event]) -> Bool {
  every i, event in events {
    if frame_before(events, i) is some(last) {
      (if event is :frame(next) { could_be_one_recording(last, next) })
        and (if event is :jump(_) and events.get(i + 1) is some(:frame(next)) {
          not could_be_one_recording(last, next)
        })
    }
  }
}

// Play could have got from one to the other, at a rate that neither of them rules out.
pub spec fn could_be_one_recording(a: Frame, b: Frame) -> Bool {
  could_share(a, b, :fps24)
    or could_share(a, b, :fps25)
    or could_share(a, b, :fps30)
    or could_share(a, b, :fps2997_drop)
}

spec fn could_share(a: Frame, b: Frame, rate: Rate) -> Bool {
  (learned_rate(a) is none or learned_rate(a) == rate)
    and (learned_rate(b) is none or learned_rate(b) == rate)
    and could_play_on(a.sighting(), b.sighting(), rate)
}

// Play could have got from `a` to `b` in the samples between them, which is NOTES.md's rule.
pub spec fn could_play_on(a: Sighting, b: Sighting, rate: Rate) -> Bool {
  is_label(a.time, rate)
    and is_label(b.time, rate)
    and any moved: Int { has_time_for(a, b, moved) and arrives(a, b, moved, rate) }
}

// The gap gives play the time to move on by this many frames. It goes no faster than 102% of the
// faster side, and no slower than 98% of the slower, to the nearest frame. But play that turns
// around may go as far back as it could have gone on.
pub spec fn has_time_for(a: Sighting, b: Sighting, moved: Int) -> Bool {
  gap = b.start - a.end
  shorter = min(a.end - a.start, b.end - b.start)
  longer = max(a.end - a.start, b.end - b.start)
  if a.direction == b.direction {
    (100 * moved - 50) * shorter <= 102 * gap and (100 * moved + 50) * longer > 98 * gap
  } else {
    (100 * moved.abs() - 50) * shorter <= 102 * gap
  }
}

// Play that leaves `a` and moves on by this many frames comes to `b`. If it moves by none, that's
// the next frame, or after a turn, the same frame again.
pub spec fn arrives(a: Sighting, b: Sighting, moved: Int, rate: Rate) -> Bool {
  count = if a.direction == b.direction { moved + 1 } else { moved }
  if a.direction is :forward {
    is_later_by(a.time, b.time, count, rate)
  } else {
    is_later_by(b.time, a.time, count, rate)
  }
}

// Wherever two frames meet in the same direction, a jump lies between them if they don't count in
// order, and none does if they do.
pub spec fn marks_just_the_jumps(events: [Event]) -> Bool {
  (every i in 1..events.size { may_meet(events[i - 1], events[i]) })
    and (every i in 2..events.size {
      if events[i - 1] is :jump(_) { may_be_split(events[i - 2], events[i]) }
    })
}

pub spec fn may_meet(first: Event, second: Event) -> Bool {
  if first is :frame(a) and second is :frame(b) and a.direction == b.direction {
    may_follow(a.sighting(), b.sighting(), learned_rate(a))
      and may_follow(a.sighting(), b.sighting(), learned_rate(b))
  } else {
    true
  }
}

// A change of rate is a jump, but no step of drop-frame counting ever is.
pub spec fn may_be_split(first: Event, second: Event) -> Bool {
  if first is :frame(a) and second is :frame(b) {
    not follows(a.sighting(), b.sighting(), :fps2997_drop)
      and not (learned_rate(a) == learned_rate(b)
        and may_follow(a.sighting(), b.sighting(), learned_rate(a)))
  } else {
    true
  }
}

// Some frame in the stretch around `i`, whose frames lie back to back and count in order, has a
// number that can't exist at this rate.
pub spec fn rules_out(events: [Event], i: Int, rate: Rate) -> Bool {
  any j in 0..events.size {
    events[j] is :frame(frame) and not is_label(frame.time, rate) and are_joined(events, i, j)
  }
}

// The events at `i` and `j` are the same one, or are in one stretch.
pub spec fn are_joined(events: [Event], i: Int, j: Int) -> Bool {
  every k in min(i, j)..max(i, j) { is_rateless_pair(events, k) }
}

// The events at `i` and `i + 1` are frames with no rate that count in order.
pub spec fn is_rateless_pair(events: [Event], i: Int) -> Bool {
  0 <= i < events.size - 1
    and events[i] is :frame(a)
    and events[i + 1] is :frame(b)
    and a.rate is none
    and b.rate is none
    and may_follow(a.sighting(), b.sighting(), none)
}

// A stretch of frames with no rate begins in one list, and goes on in the next.
pub spec fn splits_a_stretch(before: [Event], after: [Event]) -> Bool {
  before.last() is some(:frame(a))
    and after.first() is some(:frame(b))
    and a.rate is none
    and may_follow(a.sighting(), b.sighting(), none)
}

// `given` is what a project rate should make of `plain`. A frame with no rate gets that one and its
// speed, and says so, unless its stretch rules that rate out. Nothing else changes.
pub spec fn only_fills_in_rates(plain: [Event], given: [Event], project_rate: ProjectRate) -> Bool {
  rate: Rate = if project_rate == 24 {
    :fps24
  } else if project_rate == 25 {
    :fps25
  } else {
    :fps30
  }

  given.size == plain.size and every i, event in plain {
    if event is :frame(bare) and bare.rate is none and not rules_out(plain, i, rate) {
      given[i] is :frame(frame)
        and frame.rate == rate
        and identical(frame.speed, bare.frames_per_second / F64(project_rate))
        and identical(frame, Frame {
          ..bare,
          rate: frame.rate,
          speed: frame.speed,
          is_rate_given: true,
        })
    } else {
      identical(given[i], event)
    }
  }
}

// Why the rules still hold when more events are added.

import ./counting { Rate }
import ./rules {
  arrives, confirms_jumps, could_be_one_recording, could_play_on, covers, follows, has_time_for,
  is_pair, is_triple, judges_every_break, keeps_gaps_whole, keeps_the_rules, marks_just_the_jumps,
  may_be_split, may_meet, names_both_sides, vouches_for_frames,
}
import ./sighting { Sighting }
import ./timeline { Event, Frame }

pub proof fn vouches_for_more(before: [Event], after: [Event]) {
  require vouches_for_frames(before), vouches_for_frames(after)
  claim vouches_for_frames(before + after)
}

pub proof fn confirms_more(before: [Event], breaks: [Event], frames: [Event]) {
  require confirms_jumps(before), is_triple(frames, 0)
  require every event in frames { event is :frame(_) }
  require every i, event in breaks {
    if event is :jump(_) { i == breaks.size - 1 }
  }

  claim confirms_jumps(before + breaks + frames)
}

pub proof fn marks_more(before: [Event], breaks: [Event], frames: [Event]) {
  require marks_just_the_jumps(before), frames.size > 0
  require every event in frames { event is :frame(_) }
  require every i in 0..frames.size - 1 { is_pair(frames, i) }
  require every event in breaks { event is not :frame(_) }
  require if before.last() is some(last) {
    last is :frame(_) and fits_between(last, breaks, frames[0])
  }

  claim marks_just_the_jumps(before + breaks + frames)
}

pub proof fn names_more(before: [Event], breaks: [Event], frames: [Event]) {
  require keeps_gaps_whole(before), names_both_sides(before)
  require every event in frames { event is :frame(_) }
  require frames.first() is some(:frame(next)) and match before.last() {
    none => leads_up_to(none, breaks, next)
    some(:frame(last)) => leads_up_to(last, breaks, next)
    else => false
  }

  claim keeps_gaps_whole(before + breaks + frames), names_both_sides(before + breaks + frames)
}

pub proof fn judges_more(before: [Event], breaks: [Event], frames: [Event]) {
  require judges_every_break(before)
  require every event in frames { event is :frame(_) }
  require every i in 0..frames.size - 1 { is_pair(frames, i) }
  require frames.first() is some(:frame(next)) and match before.last() {
    none => leads_up_to(none, breaks, next)
    some(:frame(last)) => leads_up_to(last, breaks, next)
    else => false
  }

  claim judges_every_break(before + breaks + frames)

  prove every i in 1..frames.size {
    frames[i - 1] is :frame(a) and frames[i] is :frame(b) and could_be_one_recording(a, b)
  } by {
    pair_is_one_recording(frames, i - 1)
  }
}

proof fn pair_is_one_recording(events: [Event], i: Int) {
  require is_pair(events, i)
  claim events[i] is :frame(a) and events[i + 1] is :frame(b) and could_be_one_recording(a, b)

  // They count in order at one of the rates, and play moves on by no frames between them.
  if events[i] is :frame(a) and events[i + 1] is :frame(b) {
    next_plays_on(a.sighting(), b.sighting(), :fps24)
    next_plays_on(a.sighting(), b.sighting(), :fps25)
    next_plays_on(a.sighting(), b.sighting(), :fps30)
    next_plays_on(a.sighting(), b.sighting(), :fps2997_drop)
  }
}

pub proof fn next_plays_on(a: Sighting, b: Sighting, rate: Rate) {
  claim if follows(a, b, rate) { could_play_on(a, b, rate) }

  prove if follows(a, b, rate) { has_time_for(a, b, 0) and arrives(a, b, 0, rate) }
}

pub proof fn may_end_in_a_gap(before: [Event], gaps: [Event], start: Int, end: Int) {
  require keeps_the_rules(before, start), before.last() is not some(:gap(_))
  require gaps is [] | [:gap(_)], covers(gaps, start, end)
  claim keeps_the_rules(before + gaps, end)
}

// The breaks are at most a gap and then a jump. The jump is there if the frames on either side
// couldn't be one recording, and it names them.
pub spec fn leads_up_to(last: Frame?, breaks: [Event], next: Frame) -> Bool {
  match breaks {
    [] | [:gap(_)] => if last is some(from) { could_be_one_recording(from, next) } else { true }
    [:jump(jump)] | [:gap(_), :jump(jump)] => {
      last is some(from)
        and jump.from == from.time
        and jump.to == next.time
        and not could_be_one_recording(from, next)
    }
    else => false
  }
}

pub spec fn fits_between(last: Event, breaks: [Event], next: Event) -> Bool {
  match breaks {
    [] => may_meet(last, next)
    [:jump(_)] => may_be_split(last, next)
    else => true
  }
}

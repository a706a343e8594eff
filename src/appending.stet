// Why the rules still hold when more events are added.

import ./rules {
  confirms_jumps, is_pair, is_triple, marks_just_the_jumps, may_be_split, may_meet,
  keeps_gaps_whole, names_both_sides, vouches_for_frames,
}
import ./timeline { Event, Frame }

pub proof fn vouches_for_more(before: [Event], after: [Event]) {
  require vouches_for_frames(before), vouches_for_frames(after)
  claim vouches_for_frames(before + after)
}

pub proof fn confirms_more(before: [Event], breaks: [Event], frames: [Event]) {
  require confirms_jumps(before), is_triple(frames, 0)
  require every event in frames { event is :frame(_) }
  require every i, event in breaks {
    if event is :jump(_) { i == breaks.size - 1 }
  }

  claim confirms_jumps(before + breaks + frames)
}

pub proof fn marks_more(before: [Event], breaks: [Event], frames: [Event]) {
  require marks_just_the_jumps(before), frames.size > 0
  require every event in frames { event is :frame(_) }
  require every i in 0..frames.size - 1 { is_pair(frames, i) }
  require every event in breaks { event is not :frame(_) }
  require if before.last() is some(last) {
    last is :frame(_) and fits_between(last, breaks, frames[0])
  }

  claim marks_just_the_jumps(before + breaks + frames)
}

pub proof fn names_more(before: [Event], breaks: [Event], frames: [Event]) {
  require keeps_gaps_whole(before), names_both_sides(before)
  require every event in frames { event is :frame(_) }
  require frames.first() is some(:frame(next)) and match before.last() {
    none => leads_up_to(none, breaks, next)
    some(:frame(last)) => leads_up_to(last, breaks, next)
    else => false
  }

  claim keeps_gaps_whole(before + breaks + frames), names_both_sides(before + breaks + frames)
}

// The breaks are at most a gap and then a jump, which names the frames on either side.
pub spec fn leads_up_to(last: Frame?, breaks: [Event], next: Frame) -> Bool {
  match breaks {
    [] | [:gap(_)] => true
    [:jump(jump)] | [:gap(_), :jump(jump)] => {
      last is some(from) and jump.from == from.time and jump.to == next.time
    }
    else => false
  }
}

pub spec fn fits_between(last: Event, breaks: [Event], next: Event) -> Bool {
  match breaks {
    [] => may_meet(last, next)
    [:jump(_)] => may_be_split(last, next)
    else => true
  }
}

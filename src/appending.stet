// Why the rules still hold when more events are added.

import ./rules {
  confirms_jumps, is_pair, is_triple, marks_just_the_jumps, may_be_split, may_meet,
  vouches_for_frames,
}
import ./timeline { Event }

pub proof fn vouches_for_more(before: [Event], after: [Event]) {
  require vouches_for_frames(before), vouches_for_frames(after)
  claim vouches_for_frames(before + after)
}

pub proof fn confirms_more(before: [Event], breaks: [Event], frames: [Event]) {
  require confirms_jumps(before), is_triple(frames, 0)
  require every event in frames { event is :frame(_) }
  require every i, event in breaks {
    if event is :jump(_) { i == breaks.size - 1 }
  }

  claim confirms_jumps(before + breaks + frames)
}

pub proof fn marks_more(before: [Event], breaks: [Event], frames: [Event]) {
  require marks_just_the_jumps(before), frames.size > 0
  require every event in frames { event is :frame(_) }
  require every i in 0..frames.size - 1 { is_pair(frames, i) }
  require every event in breaks { event is not :frame(_) }
  require if before.last() is some(last) {
    last is :frame(_) and fits_between(last, breaks, frames[0])
  }

  claim marks_just_the_jumps(before + breaks + frames)
}

pub spec fn fits_between(last: Event, breaks: [Event], next: Event) -> Bool {
  match breaks {
    [] => may_meet(last, next)
    [:jump(_)] => may_be_split(last, next)
    else => true
  }
}

// What a caller can rely on in a recording's events, for the claims. None of this is ever built.

import ./timeline { Event }

// A jump lies between two samples, and covers none.
spec fn start_of(event: Event) -> Int {
  match event {
    :frame(frame) => frame.start
    :gap(gap) => gap.start
    :jump(jump) => jump.sample
  }
}

spec fn end_of(event: Event) -> Int {
  match event {
    :frame(frame) => frame.end
    :gap(gap) => gap.end
    :jump(jump) => jump.sample
  }
}

// Each of the first `sample_count` samples is in exactly one frame or gap, in order.
pub spec fn covers(events: [Event], sample_count: Int) -> Bool {
  if events.is_empty() { return sample_count == 0 }

  start_of(events[0]) == 0
    and end_of(events[events.size - 1]) == sample_count
    and (every i in 1..events.size { start_of(events[i]) == end_of(events[i - 1]) })
    and (every event in events { event is :jump(_) or start_of(event) < end_of(event) })
}

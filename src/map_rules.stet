// What a caller can rely on in a recording's map, for the claims. None of this is ever built.

import ./recording_map { Instant }
import ./rules { end_of, start_of }
import ./span { Span }
import ./timeline { Event, Frame }

// The answer for a sample is true to the event that covers it. In a frame, it's that frame's time,
// as read. In a gap it's never read, and it's only estimated where that gap allows.
pub spec fn is_honest(answer: Instant?, sample: Int, events: [Event]) -> Bool {
  every i, event in events {
    if start_of(event) <= sample < end_of(event) {
      if event is :frame(frame) {
        answer is some(instant) and instant.source is :read and instant.time == frame.time
      } else if answer is some(instant) {
        instant.source is :estimated and may_estimate(events, i)
      } else {
        true
      }
    }
  }
}

// The gap at `i` opens or closes the recording, or has frames of one direction and one known rate
// right beside it. A jump would come between it and the second of those.
pub spec fn may_estimate(events: [Event], i: Int) -> Bool {
  match (events.get(i - 1), events.get(i + 1)) {
    (none, some(:frame(first))) => first.rate is not none
    (some(:frame(last)), none) => last.rate is not none
    (some(:frame(a)), some(:frame(b))) => {
      a.direction == b.direction and a.rate is not none and a.rate == b.rate
    }
    else => false
  }
}

// The same rule, for the spans that the answers come from.
pub spec fn are_honest(spans: [Span], events: [Event]) -> Bool {
  (every event in events {
    if event is :frame(frame) {
      any span in spans { is_read_from(span, frame) }
    }
  })
    and (every i, event in events {
      every span in spans {
        if event is :gap(gap) and gap.start < span.end and span.start < gap.end {
          span.source is :estimated and may_estimate(events, i)
        }
      }
    })
}

pub spec fn is_read_from(span: Span, frame: Frame) -> Bool {
  span.source is :read
    and span.time == frame.time
    and span.start == frame.start
    and span.end == frame.end
}

pub spec fn end_of_all(events: [Event]) -> Int {
  if events.last() is some(last) { end_of(last) } else { 0 }
}

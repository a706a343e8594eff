// Gives the project's rate to frames that don't show their own. That's done to events once they're
// settled, so the tracker can't carry it over as a learned rate, or judge a jump by it.
//
// The rate is given to a whole stretch or to none of it. A stretch is frames with no rate that lie
// back to back and count in order. So it's what the tracker reports of a run that ended before it
// had shown a rate. The tracker reports that all at once, so no stretch is split between two calls.

import ./counting { Rate }
import ./rules {
  marks_none_as_given, keeps_the_rules, covers, is_pair, vouches_for_frames, confirms_jumps,
  marks_just_the_jumps, keeps_gaps_whole, names_both_sides, judges_every_break, has_possible_rates,
  frame_before, learned_rate, rules_out, are_joined, is_rateless_pair, splits_a_stretch,
}
import ./timeline { Event, Frame }

// A project at 23.976 gives 24, and one at 29.97 gives 30.
pub type ProjectRate = Int where it is 24 | 25 | 30

pub fn with_project_rate(take events: List<Event>, project_rate: ProjectRate?) -> List<Event> {
  claim identical(result, as_reported(old events, project_rate))

  given = project_rate else return events
  rate = numbering_of(given)

  var reported = List<Event>()
  reported.reserve(events.size)
  while reported.size < events.size {
    invariant reported.size <= events.size and not is_rateless_pair(events, reported.size - 1)
    invariant identical(reported, as_reported(events, project_rate)[..reported.size])
    decreases events.size - reported.size

    stretch = stretch_from(events, reported.size) else {
      reported.push(events[reported.size])
      continue
    }

    if fits_rate(stretch, rate) {
      reported.append(stretch.map(event => with_rate(event, rate)))
    } else {
      reported.extend(stretch)
    }
  }

  reported
}

// Returns the stretch that begins with this event, or none if that isn't a frame with no rate.
fn stretch_from(events: [Event], first: Size) -> [Event]? {
  proved require first < events.size

  if not (events[first] is :frame(frame) and frame.rate is none) { return none }

  var last = first
  while joins_next_without_rate(events, last) {
    invariant first <= last < events.size and are_joined(events, first, last)
    decreases events.size - last

    last += 1
  }

  events[first..last + 1]
}

// Returns whether every number in a stretch exists at this rate.
fn fits_rate(stretch: [Event], rate: Rate) -> Bool {
  stretch.all(event => event is :frame(frame) and frame.time.exists_at(rate))
}

fn joins_next_without_rate(events: [Event], index: Int) -> Bool {
  claim result == is_rateless_pair(events, index)

  0 <= index < events.size - 1
    and events[index] is :frame(a)
    and events[index + 1] is :frame(b)
    and a.rate is none
    and b.rate is none
    and a.sighting().could_lead_to(b.sighting())
}

fn with_rate(event: Event, rate: Rate) -> Event {
  :frame(frame) = event else return event
  speed = rate.speed_at(frame.frames_per_second)
  :frame(Frame { ..frame, rate, is_rate_given: true, speed })
}

// Drop-frame always shows its own rate, by its flag, so 30 is never that.
fn numbering_of(project_rate: ProjectRate) -> Rate {
  match project_rate {
    24 => :fps24
    25 => :fps25
    else => :fps30
  }
}

// The rest is for the claims, whose lists have no limit on their size.

pub spec fn as_reported(events: [Event], project_rate: ProjectRate?) -> [Event] {
  given = project_rate else return events
  rate = numbering_of(given)
  range_list(0, events.size).map(i => {
    if is_given(events, i, rate) { with_rate(events[i], rate) } else { events[i] }
  })
}

spec fn is_given(events: [Event], i: Int, rate: Rate) -> Bool {
  events.get(i) is some(:frame(frame)) and frame.rate is none and not rules_out(events, i, rate)
}

// Events can be given the rate a call at a time, so long as no stretch is split between two calls.
pub proof fn reports_more(before: [Event], after: [Event], project_rate: ProjectRate?) {
  require not splits_a_stretch(before, after)
  claim identical(
    as_reported(before + after, project_rate),
    as_reported(before, project_rate) + as_reported(after, project_rate),
  )

  if project_rate is some(given) {
    spec rate = numbering_of(given)
    prove every i in 0..after.size {
      rules_out(before + after, before.size + i, rate) == rules_out(after, i, rate)
    }
  }
}

// The rules go by learned rates alone, so they hold just as they did before any rate was given.
pub proof fn breaks_no_rule(events: [Event], project_rate: ProjectRate?, sample_count: Int) {
  require keeps_the_rules(events, sample_count), marks_none_as_given(events)
  claim keeps_the_rules(as_reported(events, project_rate), sample_count)
  claim has_possible_rates(as_reported(events, project_rate))

  spec reported = as_reported(events, project_rate)
  prove has_possible_rates(events)
  prove every i in 0..events.size { are_joined(events, i, i) }
  prove has_possible_rates(reported)
  prove covers(reported, 0, sample_count)
  prove every i in 0..events.size { is_pair(reported, i) == is_pair(events, i) }
  prove vouches_for_frames(reported)
  prove confirms_jumps(reported)
  prove marks_just_the_jumps(reported)
  prove keeps_gaps_whole(reported)
  prove names_both_sides(reported)
  prove every i in 0..events.size {
    if frame_before(reported, i) is some(a) {
      frame_before(events, i) is some(b)
        and a.sighting() == b.sighting()
        and learned_rate(a) == learned_rate(b)
    }
  }

  prove judges_every_break(reported)
}

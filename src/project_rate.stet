// Gives the project's rate to frames that don't show their own. That's done to events once they're
// settled, so the tracker can't carry it over as a learned rate, or judge a jump by it.

import ./counting { Rate }
import ./rules {
  gives_no_rate, keeps_the_rules, covers, is_pair, vouches_for_frames, confirms_jumps,
  marks_just_the_jumps, keeps_gaps_whole, names_both_sides, judges_every_break,
}
import ./timeline { Event, Frame }

// A project at 23.976 gives 24, and one at 29.97 gives 30.
pub type ProjectRate = Int where it is 24 | 25 | 30

pub fn with_project_rate(take events: List<Event>, project_rate: ProjectRate?) -> List<Event> {
  claim identical(result, as_reported(old events, project_rate))

  given = project_rate else return events
  events.map(event => with_rate_if_none(event, numbering_of(given)))
}

fn with_rate_if_none(event: Event, rate: Rate) -> Event {
  if event is :frame(frame) and frame.rate is none {
    speed = rate.speed_at(frame.frames_per_second)
    :frame(Frame { ..frame, rate, is_rate_given: true, speed })
  } else {
    event
  }
}

// Drop-frame always shows its own rate, by its flag, so 30 is never that.
fn numbering_of(project_rate: ProjectRate) -> Rate {
  match project_rate {
    24 => :fps24
    25 => :fps25
    else => :fps30
  }
}

// The rest is for the claims, whose lists have no limit on their size.

pub spec fn as_reported(events: [Event], project_rate: ProjectRate?) -> [Event] {
  given = project_rate else return events
  events.map(event => with_rate_if_none(event, numbering_of(given)))
}

// The rules go by learned rates alone, so they hold just as they did before any rate was given.
pub proof fn breaks_no_rule(events: [Event], project_rate: ProjectRate?, sample_count: Int) {
  require keeps_the_rules(events, sample_count), gives_no_rate(events)
  claim keeps_the_rules(as_reported(events, project_rate), sample_count)

  spec reported = as_reported(events, project_rate)
  prove covers(reported, 0, sample_count)
  prove every i in 0..events.size { is_pair(reported, i) == is_pair(events, i) }
  prove vouches_for_frames(reported)
  prove confirms_jumps(reported)
  prove marks_just_the_jumps(reported)
  prove keeps_gaps_whole(reported)
  prove names_both_sides(reported)
  prove judges_every_break(reported)
}

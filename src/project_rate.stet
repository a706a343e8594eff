// Gives the project's rate to frames that don't show their own. That's done to events once they're
// settled, so the tracker can't carry it over as a learned rate, or judge a jump by it.

import ./counting { Rate }
import ./timeline { Event, Frame }

// A project at 23.976 gives 24, and one at 29.97 gives 30.
pub type ProjectRate = Int where it is 24 | 25 | 30

pub fn with_project_rate(take events: List<Event>, project_rate: ProjectRate?) -> List<Event> {
  rate = numbering_of(project_rate else return events)
  events.map(event => with_rate_if_none(event, rate))
}

fn with_rate_if_none(event: Event, rate: Rate) -> Event {
  if event is :frame(frame) and frame.rate is none {
    speed = rate.speed_at(frame.frames_per_second)
    :frame(Frame { ..frame, rate, is_rate_given: true, speed })
  } else {
    event
  }
}

// Drop-frame always shows its own rate, by its flag, so 30 is never that.
fn numbering_of(project_rate: ProjectRate) -> Rate {
  match project_rate {
    24 => :fps24
    25 => :fps25
    else => :fps30
  }
}

// Decides which sightings to trust, and learns the frame rate from their numbers.

import ./counting { Rate }
import ./rules { counts_in_order, follows, keeps_the_rules }
import ./sighting { Sighting, is_run, min_run }
import ./timeline { Event, SampleRate, Timeline }

pub type Tracker {
  pub readonly timeline: Timeline,
  // These lie back to back and count in order, but haven't shown their rate yet. A second has to
  // end among them before long, so there are never many more than 30.
  pending: List<Sighting> = [],
}
  claim is_run(@pending, @timeline.reported_to()) and counts_in_order(@pending, none)

pub fn Tracker.new(sample_rate: SampleRate) -> Tracker {
  Tracker { timeline: Timeline(sample_rate) }
}

// No sighting that it holds or has reported ends after this sample.
pub spec fn Tracker.is_before(self, sample: Int) -> Bool {
  @timeline.reported_to() <= sample and every sighting in @pending { sighting.end <= sample }
}

// Takes the next sighting, and returns the events that it settles.
pub fn Tracker.add(edit self, sighting: Sighting) -> List<Event> {
  proved require @is_before(sighting.start)
  claim @is_before(sighting.end)

  // The next number is never a break, even where drop-frame counting skips to it.
  claim if old @timeline.last is some(last)
      and last.rate is some(rate)
      and follows(last.sighting(), sighting, rate) {
    result is [:frame(frame)] and frame.sighting() == sighting
  }

  claim identical(@timeline.history, old @timeline.history + result)

  if @timeline.add_if_next(sighting) is some(event) { return [event] }

  is_new_run = @pending.last() is some(newest) and not newest.could_lead_to(sighting)
  events = if is_new_run { @end_run() } else { [] }
  @pending.push(sighting)
  events + @report_if_confirmed()
}

// Returns the events that are left when the audio ends after this many samples.
pub fn Tracker.finish(take self, sample_count: Size) -> List<Event> {
  proved require @is_before(sample_count)
  claim keeps_the_rules(old @timeline.history + result, sample_count)

  events = @end_run()
  events + @timeline.gap_up_to(sample_count)
}

fn Tracker.report_if_confirmed(edit self) -> List<Event> {
  rate = @rate_carried_over() else rate_shown_by(@pending) else return []
  run = counting_tail(@pending, rate)
  if run.size < min_run { return [] }

  events = @timeline.add_run(run, rate)
  @pending.clear()
  events
}

// Returns the last frame's rate if the pending frames carry on from it, as they do after a dropout.
// After a jump the rate has to be learned again, since it may be another recording's.
fn Tracker.rate_carried_over(self) -> Rate? {
  rate = try (try @timeline.last).rate
  run = counting_tail(@pending, rate)
  if run.size >= min_run and @timeline.jump_to(run[0], rate) is none { rate } else { none }
}

// Reports what can be trusted of a run that broke off before it showed its rate.
fn Tracker.end_run(edit self) -> List<Event> {
  pending = replace(edit @pending, [])
  run = without_lone_ends(pending)
  if run.size >= min_run { @timeline.add_run(run, none) } else { [] }
}

// Returns the rate that the newest frames show, by their drop-frame flag or by where a second ends.
// That takes two frames on each side, since a 24 that's misread as 23 would pass for another rate.
fn rate_shown_by(run: [Sighting]) -> Rate? {
  if (try run.last()).time.is_drop_frame { return :fps2997_drop }

  [a, b, c, d] = run.last_items(4) else return none
  if share_a_second(b, c) or not share_a_second(a, b) or not share_a_second(c, d) { return none }
  Rate.all.first_where(rate => b.leads_to(c, rate))
}

// Returns as many of the newest frames as count in order at this rate.
fn counting_tail(run: [Sighting], rate: Rate) -> [Sighting] {
  claim result.size <= run.size and result == run[run.size - result.size..]
  claim counts_in_order(result, rate)

  var first = max(run.size - 1, 0)
  while first > 0 and run[first - 1].leads_to(run[first], rate) {
    invariant counts_in_order(run[first..], rate)

    first -= 1
  }

  run[first..]
}

// Leaves out a first or last frame that's alone in its second. Until the rate is known, several
// numbers would fit there, so nothing vouches for the one that was read.
fn without_lone_ends(run: [Sighting]) -> [Sighting] {
  if run.size < min_run { return run }

  first = if share_a_second(run[0], run[1]) { 0 } else { 1 }
  end = if share_a_second(run[run.size - 2], run[run.size - 1]) { run.size } else { run.size - 1 }
  run[first..end]
}

fn share_a_second(a: Sighting, b: Sighting) -> Bool { a.time.has_same_second(b.time) }

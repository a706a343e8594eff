// Decides which sightings to trust, and learns the frame rate from their numbers.

import ./appending { may_end_in_a_gap }
import ./continuity { has_same_pace }
import ./counting { Rate }
import ./rules {
  counts_in_order, follows, marks_none_as_given, keeps_the_rules, may_follow, splits_a_stretch,
}
import ./sighting { Sighting, is_run, min_run }
import ./timeline { Event, SampleRate, Timeline }

pub type Tracker {
  pub readonly timeline: Timeline,
  // This is a run, whose frames lie back to back and count in order. Its rate isn't settled yet.
  // That takes two seconds, so there are never many more than 60.
  pending: List<Sighting> = [],
}
  claim is_run(@pending, @timeline.reported_to()) and counts_in_order(@pending, none)
  claim if @timeline.last is some(last) and last.rate is none {
    every sighting in @pending { not may_follow(last.sighting(), sighting, none) }
  }

pub fn Tracker.new(sample_rate: SampleRate) -> Tracker {
  Tracker { timeline: Timeline(sample_rate) }
}

// No sighting that it holds or has reported ends after this sample. Frames with no rate aren't
// reported until a sighting has broken off from them, and so is pending.
pub spec fn Tracker.is_before(self, sample: Int) -> Bool {
  @timeline.reported_to() <= sample
    and (every sighting in @pending { sighting.end <= sample })
    and (if @timeline.last is some(last) and last.rate is none { not @pending.is_empty() })
}

// Takes the next sighting, and returns the events that it settles.
pub fn Tracker.add(edit self, sighting: Sighting) -> List<Event> {
  proved require @is_before(sighting.start)
  claim @is_before(sighting.end)

  // The next number is never a break, even where drop-frame counting skips to it.
  claim if old @timeline.last is some(last)
      and last.rate is some(rate)
      and follows(last.sighting(), sighting, rate) {
    result is [:frame(frame)] and frame.sighting() == sighting
  }

  claim identical(@timeline.history, old @timeline.history + result)
  claim not splits_a_stretch(old @timeline.history, result)

  if @timeline.add_if_next(sighting) is some(event) { return [event] }

  is_new_run = @pending.last() is some(newest) and not newest.could_lead_to(sighting)
  events = if is_new_run { @end_run() } else { [] }
  @pending.push(sighting)
  events + @report_if_confirmed()
}

// Returns the events that are left when the audio ends after this many samples.
pub fn Tracker.finish(take self, sample_count: Size) -> List<Event> {
  proved require @is_before(sample_count)
  claim keeps_the_rules(old @timeline.history + result, sample_count)
  claim marks_none_as_given(result)
  claim not splits_a_stretch(old @timeline.history, result)

  events = @end_run()
  gaps = @timeline.gap_up_to(sample_count)

  // Without this, the proof takes most of a minute.
  proof may_end_in_a_gap(@timeline.history, gaps, @timeline.reported_to(), sample_count)
  events + gaps
}

fn Tracker.report_if_confirmed(edit self) -> List<Event> {
  rate = @rate_carried_over() else settled_rate(@pending) else return []
  @report_runs(rate)
}

// Reports each run of pending frames that counts in order at this rate. If the newest run is too
// short to trust, it stays pending.
fn Tracker.report_runs(edit self, rate: Rate) -> List<Event> {
  claim identical(@timeline.history, old @timeline.history + result)
  claim not splits_a_stretch(old @timeline.history, result)
  claim identical(@timeline.last, old @timeline.last) or @timeline.last?.rate == rate
  claim if (old @pending).last() is some(newest) {
    @is_before(newest.end)
  } else {
    identical(self, old self)
  }

  var events = List<Event>(), first = 0
  for index in 0..@pending.size {
    invariant first <= index
      and counts_in_order(@pending[first..min(index + 1, @pending.size)], rate)
    invariant is_run(@pending[first..], @timeline.reported_to())
    invariant not splits_a_stretch(old @timeline.history, events)

    is_newest = index + 1 == @pending.size
    if not is_newest and @pending[index].leads_to(@pending[index + 1], rate) { continue }

    run = @pending[first..index + 1]
    if run.size >= min_run { events.append(@timeline.add_run(run, rate)) }
    if run.size >= min_run or not is_newest { first = index + 1 }
  }

  @pending.remove_range(0, first)
  events
}

// Returns the last frame's rate if the pending frames carry on from it, as they do after a dropout.
// After a jump or a change of pace, the rate has to be learned again, since it may be another
// take's. The time alone can't show that, as a camera's clock runs on while its rate is changed.
fn Tracker.rate_carried_over(self) -> Rate? {
  last = try @timeline.last
  rate = try last.rate
  run = counting_tail(@pending, rate)
  if run.size < min_run or not has_same_pace(last.sighting(), run[0]) { return none }
  if @timeline.jump_to(run[0], rate) is none { rate } else { none }
}

// Reports what can be trusted of frames that broke off before their rate was settled. If they show
// no rate at all, they're what project_rate.stet calls a stretch.
fn Tracker.end_run(edit self) -> List<Event> {
  claim identical(@timeline.history, old @timeline.history + result)
  claim not splits_a_stretch(old @timeline.history, result)
  claim if (old @pending).last() is some(newest) and @timeline.last is some(last) {
    last.end <= newest.end
      and (last.end < newest.end or last.rate is not none or last.sighting() == newest)
  }

  events = if rates_shown_by(@pending).first() is some(rate) {
    @report_runs(rate)
  } else {
    run = without_doubtful_ends(@pending)
    if run.size >= min_run { @timeline.add_run(run, none) } else { [] }
  }

  @pending.clear()
  events
}

// Returns the rate that the drop-frame flag gives, or else the higher of two seconds' rates. One
// second isn't enough, since a jump that cuts it short can make it pass for a lower rate.
fn settled_rate(run: [Sighting]) -> Rate? {
  if (try run.last()).time.is_drop_frame { return :fps2997_drop }

  shown = rates_shown_by(run)
  if shown.size >= 2 { shown.max_by(rate => rate.numbers_per_second) } else { none }
}

// Returns the rate that's shown by the end of each second. That takes two frames on each side,
// since a 24 that's misread as 23 would pass for another rate.
fn rates_shown_by(run: [Sighting]) -> List<Rate> {
  var rates = List<Rate>()
  for end in 4..=run.size {
    (a, b, c, d) = (run[end - 4], run[end - 3], run[end - 2], run[end - 1])
    if share_a_second(a, b) and not share_a_second(b, c) and share_a_second(c, d) {
      rates.append(Rate.all.filter(rate => b.leads_to(c, rate)))
    }
  }

  rates
}

// Returns as many of the newest frames as count in order at this rate.
fn counting_tail(run: [Sighting], rate: Rate) -> [Sighting] {
  claim result.size <= run.size and result == run[run.size - result.size..]
  claim counts_in_order(result, rate)

  var first = max(run.size - 1, 0)
  while first > 0 and run[first - 1].leads_to(run[first], rate) { first -= 1 }

  run[first..]
}

// Leaves out a first or last frame that its one neighbor can't vouch for.
fn without_doubtful_ends(run: [Sighting]) -> [Sighting] {
  if run.size < min_run { return run }

  first = if is_in_doubt(run[0], run[1]) { 1 } else { 0 }
  end = if is_in_doubt(run[run.size - 1], run[run.size - 2]) { run.size - 1 } else { run.size }
  run[first..end]
}

// Until the rate is known, several numbers would fit wherever a second may end. So a frame is in
// doubt if it's alone in its second, or if it comes after 23 or 24, where a 0 could have been.
fn is_in_doubt(frame: Sighting, neighbor: Sighting) -> Bool {
  not share_a_second(frame, neighbor)
    or (neighbor.time.frames is 23 | 24 and frame.time.frames > neighbor.time.frames)
}

fn share_a_second(a: Sighting, b: Sighting) -> Bool { a.time.has_same_second(b.time) }

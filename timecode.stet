// Recovers SMPTE linear timecode from recorded audio.

must only panic explicitly

import ./src/map_rules { is_honest }
import ./src/mapper { Mapper }
import ./src/project_rate {
  ProjectRate, as_reported, breaks_no_rule, reports_more, with_project_rate,
}
import ./src/recording_map { RecordingMap }
import ./src/rules {
  marks_none_as_given, has_possible_rates, keeps_the_rules, only_fills_in_rates, splits_a_stretch,
}
import ./src/scanner { Scanner, too_many_samples }
import ./src/timeline { Event, SampleRate }
import ./src/tracker { Tracker }

// Reads the timecode in one channel of one recording.
pub type Reader { scanner: Scanner, tracker: Tracker, project_rate: ProjectRate? }
  claim @tracker.is_before(@scanner.sighted_to)

// Every event that this reader has returned.
spec fn Reader.history(self) -> [Event] { as_reported(@tracker.timeline.history, @project_rate) }

// If there's a project rate, it's given to each frame that doesn't show a rate of its own,
// unless a frame in the same stretch has a number that's too high for it.
export fn Reader.new(sample_rate: SampleRate, project_rate: ProjectRate? = none) -> Reader {
  claim result.history().is_empty() and result.scanner.sample_count == 0
  claim never panics

  Reader { scanner: Scanner(), tracker: Tracker(sample_rate), project_rate }
}

// Takes the next block of samples, at any scale, and returns the events that are now settled. A
// frame is held back until later ones confirm it, so an event may be about an earlier block.
export fn Reader.feed(edit self, samples: [F32]) -> List<Event> {
  claim identical(@history(), (old self).history() + result)
  claim @scanner.sample_count == old @scanner.sample_count + samples.size
  claim identical(self, after(old self, samples))
  claim never panics except [too_many_samples]
  claim terminates

  spec earlier = @tracker.timeline.history
  var events = List<Event>()
  for index, sample in samples {
    // The state depends on the samples alone, so how they're split into blocks can't matter.
    invariant identical(self, after(old self, samples[..index]))
    invariant identical(@tracker.timeline.history, earlier + events)

    // No stretch began in an earlier call, so these events are enough to judge each one.
    invariant not splits_a_stretch(earlier, events)

    if @add(sample) is some(settled) { events.append(settled) }
  }

  proof reports_more(earlier, events, @project_rate)
  with_project_rate(events, @project_rate)
}

inline fn Reader.add(edit self, sample: F32) -> List<Event>? {
  @tracker.add(try @scanner.add(sample))
}

// Ends the recording, and returns the rest of its events.
export fn Reader.finish(take self) -> List<Event> {
  claim keeps_the_rules((old self).history() + result, old @scanner.sample_count)
  claim has_possible_rates((old self).history() + result)
  claim identical(result, as_reported(last_events(old @scanner, old @tracker), old @project_rate))
  claim never panics
  claim terminates

  Reader { scanner, tracker, project_rate } = take self
  spec earlier = tracker.timeline.history
  spec sample_count = scanner.sample_count
  events = last_events(scanner, tracker)
  proof breaks_no_rule(earlier + events, project_rate, sample_count)
  proof reports_more(earlier, events, project_rate)
  with_project_rate(events, project_rate)
}

// Returns the events that the end of the audio settles, before any is given the project's rate.
fn last_events(scanner: Scanner, take tracker: Tracker) -> List<Event> {
  proved require tracker.is_before(scanner.sighted_to)
  claim marks_none_as_given(result) and not splits_a_stretch(old tracker.timeline.history, result)

  var ending = copy scanner
  events = if ending.finish() is some(sighting) { tracker.add(sighting) } else { [] }
  events + tracker.finish(scanner.sample_count)
}

// A Reader that also makes a map of the recording, and so grows with it.
pub type MappingReader { reader: Reader, mapper: Mapper }
  claim identical(@mapper.history, @reader.history())

export fn MappingReader.new(
  sample_rate: SampleRate,
  project_rate: ProjectRate? = none,
) -> MappingReader {
  claim identical(result.reader, Reader(sample_rate, project_rate))
  claim never panics

  MappingReader { reader: Reader(sample_rate, project_rate), mapper: Mapper(sample_rate) }
}

// Takes the next block of samples, and returns the same events as a Reader.
export fn MappingReader.feed(edit self, samples: [F32]) -> List<Event> {
  claim identical(@reader.history(), old @reader.history() + result)
  claim identical(@reader, after(old @reader, samples))
  claim never panics except [too_many_samples]
  claim terminates

  events = @reader.feed(samples)
  spec timeline = @reader.tracker.timeline
  proof breaks_no_rule(timeline.history, @reader.project_rate, timeline.reported_to())
  @mapper.add(events)
  events
}

// Ends the recording, and returns the rest of its events and its map.
export fn MappingReader.finish(take self) -> (List<Event>, RecordingMap) {
  spec all = old @reader.history() + result.0
  claim identical(result.0, (old @reader).finish())
  claim keeps_the_rules(all, old @reader.scanner.sample_count)
  claim every sample: Int { is_honest(result.1.time_at(sample), sample, all) }
  claim every sample: Int {
    if result.1.time_at(sample) is not none { 0 <= sample < old @reader.scanner.sample_count }
  }

  claim never panics
  claim terminates

  sample_count = @reader.scanner.sample_count
  events = (take @reader).finish()
  @mapper.add(events)
  (events, (take @mapper).finish(sample_count))
}

// The rest is for the proofs that compare two ways of reading the same audio.

fn after_one(take reader: Reader, sample: F32) -> Reader {
  _ = reader.add(sample)
  reader
}

// What a reader becomes if it's given these samples one at a time.
spec fn after(reader: Reader, samples: [F32]) -> Reader {
  last = samples.last() else return reader
  after_one(after(reader, samples[..samples.size - 1]), last)
}

// Two blocks leave a reader just as one would, and that includes every event that it has returned.
pub proof fn blocks_make_no_difference(reader: Reader, first: [F32], second: [F32]) {
  claim identical(after(after(reader, first), second), after(reader, first + second))

  if not second.is_empty() {
    blocks_make_no_difference(reader, first, second[..second.size - 1])
  }
}

// Gives the same audio to a reader with no project rate, and to one that has this one.
fn side_by_side(
  sample_rate: SampleRate,
  project_rate: ProjectRate,
  samples: [F32],
) -> (Reader, Reader) {
  claim identical(result.0, after(Reader(sample_rate), samples))
  claim identical(result.1, after(Reader(sample_rate, project_rate), samples))
  claim result.0.project_rate is none and identical(result.1, Reader { ..result.0, project_rate })

  var plain = Reader(sample_rate), given = Reader(sample_rate, project_rate)
  for sample in samples {
    invariant plain.project_rate is none and identical(given, Reader { ..plain, project_rate })

    plain = after_one(plain, sample)
    given = after_one(given, sample)
  }

  (plain, given)
}

// Those two return the same events, except for the rates that the second fills in. The first marks
// no rate as given.
pub proof fn a_project_rate_only_fills_in(
  sample_rate: SampleRate,
  project_rate: ProjectRate,
  samples: [F32],
) {
  claim if side_by_side(sample_rate, project_rate, samples) returns (plain, given)
      and plain.finish() returns plain_rest
      and given.finish() returns given_rest {
    marks_none_as_given(plain.history())
      and marks_none_as_given(plain_rest)
      and only_fills_in_rates(plain.history(), given.history(), project_rate)
      and only_fills_in_rates(plain_rest, given_rest, project_rate)
  }
}

// Recovers SMPTE linear timecode from recorded audio.

must only panic explicitly

import ./src/rules { keeps_the_rules }
import ./src/scanner { Scanner }
import ./src/timeline { Event, SampleRate }
import ./src/tracker { Tracker }

// Reads the timecode in one channel of one recording.
pub unique type Reader { scanner: Scanner, tracker: Tracker }
  claim @tracker.is_before(@scanner.sighted_to)

// Every event that this reader has returned.
spec fn Reader.history(self) -> [Event] { @tracker.timeline.history }

export fn Reader.new(sample_rate: SampleRate) -> Reader {
  claim result.history().is_empty() and result.scanner.sample_count == 0

  Reader { scanner: Scanner(), tracker: Tracker(sample_rate) }
}

// Takes the next block of samples, at any scale, and returns the events that are now settled. A
// frame is held back until later ones confirm it, so an event may be about an earlier block.
export fn Reader.feed(edit self, samples: [F32]) -> List<Event> {
  claim identical(@history(), (old self).history() + result)
  claim @scanner.sample_count == old @scanner.sample_count + samples.size

  var events = List<Event>()
  for index, sample in samples {
    invariant @tracker.is_before(@scanner.sighted_to)
    invariant identical(@tracker.timeline.history, (old self).history() + events)
    invariant @scanner.sample_count == old @scanner.sample_count + index

    if @scanner.add(sample) is some(sighting) { events.append(@tracker.add(sighting)) }
  }

  events
}

// Ends the recording, and returns the rest of its events.
export fn Reader.finish(take self) -> List<Event> {
  claim keeps_the_rules((old self).history() + result, old @scanner.sample_count)

  events = if @scanner.finish() is some(sighting) { @tracker.add(sighting) } else { [] }
  events + @tracker.finish(@scanner.sample_count)
}

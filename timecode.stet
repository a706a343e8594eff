// Recovers SMPTE linear timecode from recorded audio.

import ./src/scanner { Scanner }
import ./src/timeline { Event, SampleRate }
import ./src/tracker { Tracker }

// Reads the timecode in one channel of one recording.
pub unique type Reader { scanner: Scanner, tracker: Tracker }

export fn Reader.new(sample_rate: SampleRate) -> Reader {
  Reader { scanner: Scanner(), tracker: Tracker(sample_rate) }
}

// Takes the next block of samples, at any scale, and returns the events that are now settled. A
// frame is held back until later ones confirm it, so an event may be about an earlier block.
export fn Reader.feed(edit self, samples: [F32]) -> List<Event> {
  var events = List<Event>()
  for sample in samples {
    if @scanner.add(sample) is some(sighting) { events.append(@tracker.add(sighting)) }
  }

  events
}

// Ends the recording, and returns the rest of its events.
export fn Reader.finish(take self) -> List<Event> {
  events = if @scanner.finish() is some(sighting) { @tracker.add(sighting) } else { [] }
  events + @tracker.finish(@scanner.sample_count)
}

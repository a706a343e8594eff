// Finds the edges in a signal, which are the zero crossings that go on to a real swing.

// How far each sample pulls the midline toward itself. That takes out an offset and most hum.
const midline_pull = 1.0 / 48.0

// What's left of the peak after a sample. After a fall of 40 dB, it takes about 500 to catch up.
const peak_decay = 1.0 - 1.0 / 128.0

// A crossing only counts once the signal has passed this share of its peak.
const hysteresis = 0.3

// A signal that leaps to this many times its peak has come out of silence.
const onset_ratio = 4.0

// This is far below any audio. It keeps the peak and the midline from decaying into denormal
// numbers, which are many times slower to work with.
const silence = 1e-30

// The first sample is at position 0, the next is at 1, and an edge can lie between them.
pub type Slicer {
  position: F64 = -1.0,
  midline: F64 = 0.0,
  peak: F64 = silence,
  previous: F64 = 0.0,
  last_crossing: F64 = -1.0,
  is_high: Bool = false,
}

pub fn Slicer.new() -> Slicer { Slicer {} }

// Takes the next sample, and returns the position of the edge that it confirms, if any.
pub fn Slicer.add(edit self, sample: F64) -> F64? {
  value = sample - @midline
  previous = replace(edit @previous, value)
  is_high = value > 0.0
  swing = value.abs()
  is_onset = swing > @peak * onset_ratio

  @position += 1.0
  @midline += (value + silence) * midline_pull
  @peak = if swing > @peak { swing } else { @peak * peak_decay + silence }
  if is_high != (previous > 0.0) { @last_crossing = @crossing_of_line(previous, value) }

  if not is_onset and (is_high == @is_high or swing <= @peak * hysteresis) { return none }
  @is_high = is_high

  // A recorder's input can make a level sag through zero long before the edge comes. The edge's own
  // slope then says more than the last crossing does.
  if swing <= previous.abs() { return @last_crossing }
  max(@last_crossing, @crossing_of_line(previous, value))
}

// Returns where the line through the last two values meets zero.
fn Slicer.crossing_of_line(self, previous: F64, value: F64) -> F64 {
  @position - value / (value - previous)
}

import ./fixtures { at }

// Returns 1,600 levels after some silence. They step up and then down at these places.
fn pulse(silence: Size, up: Int, down: Int, height: F64) -> Waveform {
  var waveform = Waveform(1.0)
  for index in 0..silence + 1600 {
    waveform.add(if up <= index - silence < down { height } else { 0.0 }, index + 1)
  }

  waveform
}

// Returns a word of 20 samples to a cell, with a 0 that crossed zero 400 and 420 samples into it.
fn reading_at(start: F64) -> Reading {
  cell = (Edge { position: start + 400.0, sign: 1.0 }, Edge { position: start + 420.0, sign: -1.0 })
  Reading {
    time: at(0, 0, 0, 0),
    direction: :forward,
    start,
    end: start + 1600.0,
    time_cells: [cell],
  }
}

test "a cell is borne out if its steps are a cell apart, even where both are late" {
  (silence, height) = (each(0, 1640, 10_000), each(1.0, -0.00001))
  (up, down) = each((400, 420), (404, 424), (400, 425))
  expect pulse(silence, up, down, height).bears_out(reading_at(F64(silence)))
}

test "a cell isn't borne out if its steps are out by over a quarter of one" {
  (silence, height) = (each(0, 1640, 10_000), each(1.0, -0.00001))
  (up, down) = each((410, 420), (400, 410), (400, 426), (390, 420))
  expect not pulse(silence, up, down, height).bears_out(reading_at(F64(silence)))
}

test "a word is held until the cell before it is overwritten" {
  expect pulse(528, 0, 0, 1.0).holds(reading_at(100.0))
  expect not pulse(529, 0, 0, 1.0).holds(reading_at(100.0))
}

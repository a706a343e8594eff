// Returns the jitter of a word with these errors, whose other 70 intervals are off by `usual`.
fn jitter_of(errors: [F64], usual: F64 = 0.0) -> Jitter {
  var jitter = Jitter()
  jitter.add_sync_half(0.0)
  for error in List.filled(70, usual) + errors { jitter.add_data(error) }
  jitter
}

test "an error of about a sample, or of a small part of a cell, is rounding" {
  expect jitter_of([0.125, -0.125]).cause(10.0) == :rounding
  expect jitter_of([0.06, -0.06]).cause(1000.0) == :rounding
}

test "an edge that moves alone is a click, unless the others move too" {
  expect jitter_of([0.125, -0.125]).cause(20.0) == :click
  expect jitter_of([0.125, -0.125], 0.02).cause(20.0) == :noise
}

test "an error with little rebound is a slip, up to one of a slow generator's samples" {
  sign = each(1.0, -1.0)
  expect jitter_of([0.15 * sign, -0.04 * sign]).cause(20.0) == :slip
  expect jitter_of([0.15 * sign, -0.06 * sign]).cause(20.0) == :click
  expect jitter_of([0.18 * sign]).cause(20.0) == :click
}

import ./fixtures { at, word_bits }

// Returns the edges of these bits, from position 100. Each cell is `growth` times as long as the
// last.
fn edges_of(bits: [Bool], first_cell: F64 = 20.0, growth: F64 = 1.0) -> List<F64> {
  var edges: List<F64> = [100.0], position = 100.0, cell = first_cell
  for bit in bits {
    if bit { edges.push(position + cell / 2.0) }
    position += cell
    cell *= growth
    edges.push(position)
  }

  edges
}

fn read(bits: [Bool], first_cell: F64 = 20.0, growth: F64 = 1.0) -> List<Reading> {
  read_edges(edges_of(bits, first_cell, growth))
}

fn read_edges(edges: [F64]) -> List<Reading> {
  var framer = Framer(), readings = List<Reading>()
  for edge in edges {
    if framer.add_edge(edge) is some(reading) { readings.push(reading) }
  }

  readings
}

test "any word is read in both directions, whatever its user bits" (time: Time, spare: u64) {
  bits = word_bits(time, spare)
  direction = each(Direction.all)
  [reading] = read(if direction is :forward { bits } else { bits.reversed() }) else never
  expect reading.time == time and reading.direction == direction
  expect reading.start == 100.0 and reading.end == 1700.0
}

test "a reading has the cells of its time, and which of their edges go the same way" (
  time: Time,
  spare: u64,
) {
  bits = word_bits(time, spare)
  is_forward = each(true, false)
  cells = read(if is_forward { bits } else { bits.reversed() })[0].time_cells
  numbers = [
    1, 2, 3, 8, 9, 10, 16, 17, 18, 19, 24, 25, 26, 32, 33, 34, 35, 40, 41, 42, 48, 49, 50, 51, 56,
    57,
  ]
  expect cells.size == numbers.size

  (origin, cell) = if is_forward { (100.0, 20.0) } else { (1700.0, -20.0) }
  for index, (a, b) in cells {
    expect a.position == origin + cell * F64(numbers[index]) and b.position == a.position + cell
    expect (a.sign == b.sign) == bits[numbers[index]]
  }
}

test "a word is read at any speed, even one that changes by half within it" {
  time = at(12, 34, 56, 17)
  bits = if each(false, true) { word_bits(time).reversed() } else { word_bits(time) }
  expect read(bits, each(2.0, 20.0, 2000.0), each(0.995, 1.0, 1.005)).map(r => r.time) == [time]
}

test "digits that aren't a time are refused" {
  // These make a units digit of 11, frame 39, second 79, minute 79 and hour 29.
  var bits = word_bits(at(9, 59, 59, 19))
  bits[each(1, 9, 25, 41, 57)] = true
  expect read(bits).is_empty() and read(bits.reversed()).is_empty()
}

test "a word with a wrong sync bit is refused" {
  var bits = word_bits(at(1, 2, 3, 4))
  index = each(64..80)
  bits[index] = not bits[index]
  expect read(bits).is_empty() and read(bits.reversed()).is_empty()
}

test "a units digit above 9 is refused in every field" {
  var bits = word_bits(at(0, 0, 0, 0))
  (first, digit) = (each(0, 16, 32, 48), each(10..16))
  for i in 0..4 { bits[first + i] = (digit >> i) & 1 == 1 }
  expect read(bits).is_empty() and read(bits.reversed()).is_empty()
}

test "a cell that's neither a 0 nor a 1 spoils its word" {
  // These intervals replace one cell of 20 samples: too short, too long, split at a click near
  // either end, and split into a half and a whole.
  intervals: List<F64> = each([6.0, 6.0], [28.0], [3.0, 14.0], [14.0, 3.0], [6.0, 16.0])
  bits = word_bits(at(12, 34, 56, 17))
  played = if each(false, true) { bits.reversed() } else { bits }

  var edges = edges_of(played[..44]), position = 980.0
  for interval in intervals {
    position += interval
    edges.push(position)
  }

  edges.append(edges_of(played[45..])[1..].map(edge => edge - 100.0 + position))
  expect read_edges(edges).is_empty()
}

// Returns the edges of these bits, with the one that begins this bit moved by some samples.
fn with_edge_moved(bits: [Bool], bit: Size, samples: F64, cell: F64) -> List<F64> {
  var edges = edges_of(bits, cell)
  edges[bit + bits[..bit].count(is_one => is_one)] += samples
  edges
}

test "an edge that's out of place among steady ones spoils its word, unless it's only rounding" {
  (cell, samples, is_read) = each(
    (20.0, 1.0, true),
    (20.0, 2.0, false),
    (8.0, 1.0, true),
    (1000.0, 50.0, true),
    (1000.0, 80.0, false),
  )
  bits = word_bits(at(12, 34, 56, 17))
  edges = with_edge_moved(bits, each(2..64), samples * each(1.0, -1.0), cell)
  expect read_edges(edges).size == Int(is_read)
}

test "the edges at a word's ends and in its sync word may be out of place" {
  bits = word_bits(at(12, 34, 56, 17))
  expect read_edges(with_edge_moved(bits, each(0, 70, 80), each(4.0, -4.0), 20.0)).size == 1
}

test "edges may all slip by one of a slow generator's samples, and by no more" {
  (samples, is_read) = each((2.0, true), (3.0, true), (4.0, false))
  bits = word_bits(at(12, 34, 56, 17))
  var edges = edges_of(bits)
  slip = samples * each(1.0, -1.0)
  for edit edge in edges[each(3..70)..] { edge += slip }
  expect read_edges(edges).size == Int(is_read)
}

// At this size, one interval's error stands out, and the other's wouldn't by itself.
test "edges that slip and then come even partway back spoil their word" {
  bits = word_bits(at(12, 34, 56, 17))
  (first, later, sign) = (each(3..70), each(1, 2, 5), each(1.0, -1.0))
  (slip, rebound) = each((1.6, 0.8), (2.0, 0.9), (3.0, 1.5))
  var edges = edges_of(bits)
  for edit edge in edges[first..] { edge += sign * slip }
  for edit edge in edges[first + later..] { edge -= sign * rebound }
  expect read_edges(edges).is_empty()
}

test "a slip is read among uneven half cells, but only if the sync word's are uneven too" {
  bits = word_bits(at(1, 0, 0, 2))
  (uneven_bits, is_read) = each((80, true), (64, false))
  var edges = edges_of(bits, 22.0)
  for bit in 0..uneven_bits {
    if bits[bit] { edges[bit + bits[..bit].count(is_one => is_one) + 1] += 1.0 }
  }

  for edit edge in edges[each(5..45)..] { edge += 2.0 }
  expect read_edges(edges).size == Int(is_read)
}

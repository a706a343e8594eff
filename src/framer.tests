import ./fixtures { at, word_bits }

// Plays bits to a new framer from position 100. Each cell is `growth` times as long as the last.
fn read(bits: [Bool], first_cell: F64 = 20.0, growth: F64 = 1.0) -> List<Reading> {
  var edges: List<F64> = [100.0], position = 100.0, cell = first_cell
  for bit in bits {
    if bit { edges.push(position + cell / 2.0) }
    position += cell
    cell *= growth
    edges.push(position)
  }

  var framer = Framer(), readings = List<Reading>()
  for edge in edges {
    if framer.add_edge(edge) is some(reading) { readings.push(reading) }
  }

  readings
}

test "any word is read in both directions, whatever its user bits" (time: Time, spare: u64) {
  bits = word_bits(time, spare)
  expect read(bits) == [Reading { time, direction: :forward, start: 100.0, end: 1700.0 }]
  expect read(bits.reversed()) == [Reading { time, direction: :reverse, start: 100.0, end: 1700.0 }]
}

test "a word is read at any speed, even one that changes by half within it" {
  time = at(12, 34, 56, 17)
  bits = if each(false, true) { word_bits(time).reversed() } else { word_bits(time) }
  expect read(bits, each(2.0, 20.0, 2000.0), each(0.995, 1.0, 1.005)).map(r => r.time) == [time]
}

test "digits that aren't a time are refused" {
  // These make a units digit of 11, frame 39, second 79, minute 79 and hour 29.
  var bits = word_bits(at(9, 59, 59, 19))
  bits[each(1, 9, 25, 41, 57)] = true
  expect read(bits).is_empty() and read(bits.reversed()).is_empty()
}

test "a word with a wrong sync bit is refused" {
  var bits = word_bits(at(1, 2, 3, 4))
  index = each(64..80)
  bits[index] = not bits[index]
  expect read(bits).is_empty() and read(bits.reversed()).is_empty()
}

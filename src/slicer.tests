// Returns the first sample after each edge.
fn edges_in(samples: [F64]) -> List<F64> {
  var slicer = Slicer(), edges = List<F64>()
  for sample in samples {
    if slicer.add(sample) is some(edge) { edges.push(edge.floor() + 1.0) }
  }

  edges
}

// A square wave with an edge every 10 samples.
fn square(index: Int) -> F64 {
  if (index / 10) % 2 == 0 { 1.0 } else { -1.0 }
}

test "a square wave's edges are found at any level and in either polarity" {
  level = each(1.0, -1.0, 0.00001, -32_767.0)
  expect edges_in(List.filled_by(40, i => level * square(i))) == [0.0, 10.0, 20.0, 30.0]
}

test "silence has no edges, and the signal that ends it begins with one" {
  level = each(1.0, -1.0)
  samples = List.filled(1000, 0.0) + List.filled_by(20, i => level * square(i))
  expect edges_in(samples) == [1000.0, 1010.0]
}

test "a wobble around zero isn't an edge" {
  expect edges_in([1.0, 1.0, 0.1, -0.1, 0.1, -0.1, 0.2, 1.0, -1.0]) == [0.0, 8.0]
}

test "an offset that's larger than the signal is taken out" {
  edges = edges_in(List.filled_by(1000, i => 3.0 + square(i)))
  expect edges.last_items(3) == [970.0, 980.0, 990.0]
}

test "a level that sags through zero doesn't move the edge" {
  sag = [1.0, 0.5, 0.2, 0.05, -0.02, -0.05, -0.06, -0.06, -0.05, -0.04]
  edges = edges_in(List.filled_by(40, i => sag[i % 10] * square(i)))
  expect edges.size == 4 and (edges[3] - 30.0).abs() <= 1.0
}

test "a long silence leaves no denormal numbers, which would slow every sample" {
  var slicer = Slicer()
  _ = slicer.add(1.0)
  for _ in 0..200_000 { _ = slicer.add(0.0) }
  expect [slicer.midline, slicer.peak, slicer.previous].all(value => value.abs() > 1e-300)
}

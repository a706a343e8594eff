import ./fixtures { at, drop_at }

test "drop-frame counting skips two numbers a minute, except every tenth" {
  expect drop_at(0, 0, 59, 29).is_just_before(drop_at(0, 1, 0, 2), :fps2997_drop)
  expect not drop_at(0, 1, 0, 0).exists_at(:fps2997_drop)
  expect not drop_at(0, 1, 0, 1).exists_at(:fps2997_drop)
  expect drop_at(0, 9, 59, 29).is_just_before(drop_at(0, 10, 0, 0), :fps2997_drop)
  expect not drop_at(0, 9, 59, 29).is_just_before(drop_at(0, 10, 0, 2), :fps2997_drop)
}

test "without the flag, no number is skipped" {
  expect at(0, 0, 59, 29).is_just_before(at(0, 1, 0, 0), :fps30)
  expect not at(0, 0, 59, 29).is_just_before(at(0, 1, 0, 2), each(Rate.all))
}

test "a second ends at a different frame for each rate" {
  rate = each(Rate.all)
  expect at(1, 0, 0, 23).is_just_before(at(1, 0, 1, 0), rate) == (rate is :fps24)
  expect at(1, 0, 0, 24).is_just_before(at(1, 0, 1, 0), rate) == (rate is :fps25)
  expect at(1, 0, 0, 29).is_just_before(at(1, 0, 1, 0), rate) == (rate is :fps30)
}

test "the day wraps at midnight" {
  expect at(23, 59, 59, 24).is_just_before(at(0, 0, 0, 0), :fps25)
  expect drop_at(23, 59, 59, 29).is_just_before(drop_at(0, 0, 0, 0), :fps2997_drop)
}

expect drop_at(1, 0, 0, 0).position(:fps2997_drop) == 107_892
expect at(1, 0, 0, 0).position(:fps30) == 108_000

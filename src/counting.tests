import ./fixtures { at, drop_at, times_from }

test "drop-frame counting skips two numbers a minute, except every tenth" {
  expect drop_at(0, 0, 59, 29).is_just_before(drop_at(0, 1, 0, 2), :fps2997_drop)
  expect not drop_at(0, 1, 0, 0).exists_at(:fps2997_drop)
  expect not drop_at(0, 1, 0, 1).exists_at(:fps2997_drop)
  expect drop_at(0, 9, 59, 29).is_just_before(drop_at(0, 10, 0, 0), :fps2997_drop)
  expect not drop_at(0, 9, 59, 29).is_just_before(drop_at(0, 10, 0, 2), :fps2997_drop)
}

test "without the flag, no number is skipped" {
  expect at(0, 0, 59, 29).is_just_before(at(0, 1, 0, 0), :fps30)
  expect not at(0, 0, 59, 29).is_just_before(at(0, 1, 0, 2), each(Rate.all))
}

test "a second ends at a different frame for each rate" {
  rate = each(Rate.all)
  expect at(1, 0, 0, 23).is_just_before(at(1, 0, 1, 0), rate) == (rate is :fps24)
  expect at(1, 0, 0, 24).is_just_before(at(1, 0, 1, 0), rate) == (rate is :fps25)
  expect at(1, 0, 0, 29).is_just_before(at(1, 0, 1, 0), rate) == (rate is :fps30)
}

test "the day wraps at midnight" {
  expect at(23, 59, 59, 24).is_just_before(at(0, 0, 0, 0), :fps25)
  expect drop_at(23, 59, 59, 29).is_just_before(drop_at(0, 0, 0, 0), :fps2997_drop)
}

expect drop_at(1, 0, 0, 0).position(:fps2997_drop) == 107_892
expect at(1, 0, 0, 0).position(:fps30) == 108_000

test "counting on or back agrees with a generator" (first: Time, rate: Rate, count: u8) {
  times = times_from(first, Int(count) + 1, rate)
  expect times[0].moved_by(count, rate) == times[count]
  expect times[count].moved_by(-i32(count), rate) == times[0]
}

test "counting goes over each skipped number, and through midnight" {
  rate = each(Rate.all)
  times = times_from(at(23, 49, 0, 2), 22_000, rate)
  for count, time in times {
    expect times[0].moved_by(i32(count), rate) == time
    expect time.moved_by(-i32(count), rate) == times[0]
  }
}

test "each standard is named at its own pace" {
  // These are the samples that 240 frames take at 48 kHz.
  (rate, samples, standard) = each(
    (Rate.fps24, 480_480, Standard.fps23976),
    (Rate.fps24, 480_000, Standard.fps24),
    (Rate.fps25, 460_800, Standard.fps25),
    (Rate.fps30, 384_384, Standard.fps2997),
    (Rate.fps30, 384_000, Standard.fps30),
    (Rate.fps2997_drop, 384_384, Standard.fps2997_drop),
    (Rate.fps2997_drop, 384_000, Standard.fps30_drop),
  )
  expect standard_of(rate, 240, samples, 48_000) == standard
}

test "a standard's pace isn't enough without its numbering" {
  expect standard_of(each(Rate.fps24, Rate.fps30, Rate.fps2997_drop), 240, 460_800, 48_000) is none
}

test "the mean may be 0.03% from the pace, and no more" {
  // 10,000 frames take these samples at 25 fps, and at 23.976.
  (rate, samples) = each((Rate.fps25, 19_200_000), (Rate.fps24, 20_020_000))
  expect standard_of(rate, each(9997, 10_003), samples, 48_000) is not none
  expect standard_of(rate, 9997, samples + 1, 48_000) is none
  expect standard_of(rate, 10_003, samples - 1, 48_000) is none
}

test "a name takes 24 frames" {
  expect standard_of(:fps25, 23, 23 * 1920, 48_000) is none
  expect standard_of(:fps25, 24, 24 * 1920, 48_000) == :fps25
}

test "the largest numbers don't overflow" {
  expect standard_of(:fps25, 1 << 56, 1 << 56, Int.max_value()) is none
  expect standard_of(:fps25, 25, 1 << 56, 1 << 56) == :fps25
}

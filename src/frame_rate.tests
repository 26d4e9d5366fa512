test FrameRate.parse {
  "film"      => FrameRate(24, 1)
  "pal"       => FrameRate(25, 1)
  "ntsc"      => FrameRate(30_000, 1001)
  "ntsc-film" => FrameRate(24_000, 1001)
  "PAL"       => none
}

test "one rate has many spellings" {
  spelling = each("24", "024", "24.0", "24.000000000000000000000000", "48/2", "film")
  expect FrameRate.parse(spelling) == FrameRate(24, 1)
  expect FrameRate.parse("60000/2002") == FrameRate.parse("ntsc")
  expect FrameRate.parse("0.50") == FrameRate.parse("1/2")
}

test "nearly equal rates stay distinct, even where a float can't tell them apart" {
  near = FrameRate.parse(each("30", "29.97", "29.97003", "29.97002997002997003"))
  expect near is not none and near != FrameRate.parse("ntsc")
}

test "a rate that can only be read in part is refused" {
  expect FrameRate.parse(each("30x", "29.97fps", "30/", "30/1/1", "3e1", "0x1e", "30.", "1.2.0"))
    is none
}

test "a rate that's missing or out of range is refused" {
  expect FrameRate.parse(each("", ".5", "0", "0.0", "1/0", "-24", "+24", "nan", "1000000.1"))
    is none
  expect FrameRate.parse("1000000") is not none
}

test "a rate with too many digits is refused, and not rounded" {
  expect FrameRate.parse(each("24.0000000000000000001", "0.0000000000000000001")) is none
}

test "a printed rate reads back the same" (frames: Positive, seconds: Positive) {
  rate = FrameRate(frames, seconds)
  is_in_range = i128(frames) <= i128(seconds) * 1_000_000
  expect FrameRate.parse("{rate}") == if is_in_range { rate } else { none }
}

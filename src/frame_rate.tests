test FrameRate.parse {
  "film"      => FrameRate(24, 1)
  "pal"       => FrameRate(25, 1)
  "ntsc"      => FrameRate(30_000, 1001)
  "ntsc-film" => FrameRate(24_000, 1001)
  "PAL"       => none
}

test "one rate has many spellings" {
  spelling = each("24", "024", "24.0", "24.000000000000000000000000", "48/2", "film")
  expect FrameRate.parse(spelling) == FrameRate(24, 1)
  expect FrameRate.parse("60000/2002") == FrameRate.parse("ntsc")
  expect FrameRate.parse("0.50") == FrameRate.parse("1/2")
}

test "nearly equal rates stay distinct, even where a float can't tell them apart" {
  near = FrameRate.parse(each("30", "29.97", "29.97003", "29.97002997002997003"))
  expect near is not none and near != FrameRate.parse("ntsc")
}

test "a rate that can only be read in part is refused" {
  expect FrameRate.parse(each("30x", "29.97fps", "30/", "30/1/1", "3e1", "0x1e", "30.", "1.2.0"))
    is none
}

test "a rate that's missing or out of range is refused" {
  expect FrameRate.parse(each("", ".5", "0", "0.0", "1/0", "-24", "+24", "nan", "1000000.1"))
    is none
  expect FrameRate.parse("1000000") is not none
}

test "a rate with too many digits is refused, and not rounded" {
  expect FrameRate.parse(each("24.0000000000000000001", "0.0000000000000000001")) is none
}

fn reprinted(text: Str) -> Text { "{FrameRate.parse(text) else panic("expected a rate")}" }

test reprinted {
  "29.970"   => "29.97"
  "2997/100" => "29.97"
  "2997/125" => "23.976"
  "25/2"     => "12.5"
  "1/20"     => "0.05"
  "film"     => "24"
  "24.000"   => "24"
  "1000"     => "1000"
}

test "a rate that no short decimal equals stays a fraction" {
  expect reprinted("ntsc") == "30000/1001"
  expect reprinted("29.9701") == "299701/10000"
  expect reprinted("0.0625") == "1/16"
  expect reprinted("0.0005") == "1/2000"
  expect reprinted("2/6") == "1/3"
}

test "every count of thousandths is printed as a short decimal" {
  whole = each(0, 1, 10, 999_999)
  for thousandths in 1..1000 {
    expected = "{whole}.{thousandths.zero_pad(3)}".without_trailing_zeros()
    expect "{FrameRate(whole * 1000 + thousandths, 1000)}" == expected
  }
}

expect "{FrameRate(Int.max_value(), 8)}" == "1152921504606846975.875"

test "a printed rate reads back the same" (frames: Positive, seconds: Positive) {
  rate = FrameRate(frames, seconds)
  is_in_range = i128(frames) <= i128(seconds) * 1_000_000
  expect FrameRate.parse("{rate}") == if is_in_range { rate } else { none }
}

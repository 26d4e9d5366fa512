fn time_of(cpu_ns: Nanoseconds, cores: Cores) -> Elapsed { Elapsed { cpu_ns, cores } }

test "times are compared exactly, however long they are" {
  start = each(i128(0), i128.max_value() / 8)
  third = time_of(start * 3 + 1, 3)
  half = time_of(start * 2 + 1, 2)
  expect third.is_less_than(half) and not half.is_less_than(third)
  expect half.is_less_than(time_of(start + 1, 1))

  same = time_of(start * 6 + 2, 6)
  expect not third.is_less_than(same) and not same.is_less_than(third)
}

expect time_of(0, 7).seconds_rounded_up() == 0
expect time_of(7_000_000_000, 7).seconds_rounded_up() == 1
expect time_of(7_000_000_001, 7).seconds_rounded_up() == 2

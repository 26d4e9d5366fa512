test "a job is only late once its due time has passed" {
  expect delay(2, Elapsed { cpu_ns: 6_000_000_000, cores: 3 }) is none
  expect delay(2, Elapsed { cpu_ns: 6_000_000_001, cores: 3 }) == Elapsed { cpu_ns: 1, cores: 3 }
  expect delay(none, Elapsed { cpu_ns: i128.max_value(), cores: 1 }) is none
}

fn late_by(cpu_ns: Int, cores: Int) -> LateJob {
  LateJob { name: "j", due: 1, ready: Elapsed { cpu_ns: cores * 1_000_000_000 + cpu_ns, cores } }
}

test "more late jobs are worse, however late the fewer are" {
  expect is_worse([late_by(1, 1), late_by(1, 1)], [late_by(9, 1)])
  expect not is_worse([late_by(9, 1)], [late_by(1, 1), late_by(1, 1)])
  expect is_worse([late_by(1, 1)], []) and not is_worse([], [])
}

test "as many late jobs are compared by the latest alone, exactly" {
  expect is_worse([late_by(1, 9), late_by(1, 2)], [late_by(1, 3), late_by(1, 3)])
  expect not is_worse([late_by(1, 3), late_by(1, 3)], [late_by(1, 9), late_by(1, 2)])
  expect not is_worse([late_by(1, 3)], [late_by(2, 6)])
}

part of timing

// The work that's left at a job's due time. Its lateness is that over its worker's cores.
spec fn excess_ns(job: LateJob) -> Int {
  claim result > 0

  job.ready.cpu_ns - job.due * 1_000_000_000 * job.ready.cores
}

// Whether a / a_cores <= b / b_cores.
spec fn is_at_most(a: Int, a_cores: Int, b: Int, b_cores: Int) -> Bool {
  a * b_cores <= b * a_cores
}

spec fn is_within(job: LateJob, limit: Elapsed) -> Bool {
  is_at_most(excess_ns(job), job.ready.cores, limit.cpu_ns, limit.cores)
}

pub proof fn no_worse_chains(a: [LateJob], b: [LateJob], c: [LateJob]) {
  about is_no_worse(a, b), is_no_worse(b, c)

  require is_no_worse(a, b), is_no_worse(b, c)

  claim is_no_worse(a, c)
}

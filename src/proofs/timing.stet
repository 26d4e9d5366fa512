part of timing

// The work that's left at a job's due time. Its lateness is that over its worker's cores.
spec fn excess_ns(job: LateJob) -> Int {
  claim result > 0

  job.ready.cpu_ns - job.due * 1_000_000_000 * job.ready.cores
}

// Whether a / a_cores <= b / b_cores.
spec fn is_at_most(a: Int, a_cores: Int, b: Int, b_cores: Int) -> Bool {
  a * b_cores <= b * a_cores
}

spec fn is_within(job: LateJob, limit: Elapsed) -> Bool {
  is_at_most(excess_ns(job), job.ready.cores, limit.cpu_ns, limit.cores)
}

proof fn fractions_chain(a: Int, a_cores: Int, b: Int, b_cores: Int, c: Int, c_cores: Int) {
  require a_cores > 0, b_cores > 0, c_cores > 0
  claim if is_at_most(a, a_cores, b, b_cores) and is_at_most(b, b_cores, c, c_cores) {
    is_at_most(a, a_cores, c, c_cores)
  }
}

proof fn limits_chain(late: [LateJob], limit: Elapsed, next: Elapsed) {
  require every job in late { is_within(job, limit) }
  claim if is_at_most(limit.cpu_ns, limit.cores, next.cpu_ns, next.cores) {
    every job in late { is_within(job, next) }
  } by {
    prove every job in late { is_within(job, next) } by {
      fractions_chain(
        excess_ns(job),
        job.ready.cores,
        limit.cpu_ns,
        limit.cores,
        next.cpu_ns,
        next.cores,
      )
    }
  }
}

pub proof fn no_worse_chains(a: [LateJob], b: [LateJob], c: [LateJob]) {
  about is_no_worse(a, b), is_no_worse(b, c)

  require is_no_worse(a, b), is_no_worse(b, c)

  claim is_no_worse(a, c)

  prove every x in a {
    every y in b {
      every z in c {
        if is_no_later(x, y) and is_no_later(y, z) { is_no_later(x, z) }
      }
    }
  } by {
    fractions_chain(
      excess_ns(x),
      x.ready.cores,
      excess_ns(y),
      y.ready.cores,
      excess_ns(z),
      z.ready.cores,
    )
  }
}
